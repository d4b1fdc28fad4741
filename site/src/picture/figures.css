.hatching { stroke-width: 9; opacity: 0.2 }
.net { color: var(--chalk); stroke-width: 3 }
.sharp { stroke: var(--slate); stroke-width: 6; stroke-linecap: butt }
