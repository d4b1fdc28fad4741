.waves { opacity: 0.5; stroke-width: 3 }
.waves.late { opacity: 0.28 }
.rails { stroke-width: 5 }
.ends { stroke: none }
.plating { stroke-width: 2; opacity: 0.25 }
.seams { stroke-width: 2; opacity: 0.27 }
.bollard, .funnel { color: #cdd5d2 }
.smoke { opacity: 0.45 }
