.smear { filter: blur(2.5px) }
.broad { stroke-width: 17; stroke-opacity: 0.075 }
.thin { stroke-width: 4; stroke-opacity: 0.13 }
