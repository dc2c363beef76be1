.arrows { pointer-events: none }
path { fill: none; stroke: currentColor; stroke-width: 30; stroke-linecap: round; stroke-linejoin: round }

.changed { color: var(--change) }
.dropped { color: light-dark(#5d4a3c, #d5d0e0); opacity: 0.55 }
.dropped path { stroke-width: 18 }
.dropped .shaft { stroke-dasharray: 10 50 }

.swing:not(.changed) { color: var(--swing) }
.swing .shaft { stroke-dasharray: 70 70 }
