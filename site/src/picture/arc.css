.dots, .fall { fill: none; stroke: white; stroke-linecap: round }
.dots { stroke-width: 6.5 }
.behind { opacity: 0.35 }
.ball { fill: white; stroke: var(--slate); stroke-width: 6; paint-order: stroke }
.shadow { fill: white; opacity: 0.3 }
.fall { stroke-width: 2.5; animation: appear 0.4s }
.cross, .ring { animation: appear 0.3s }
