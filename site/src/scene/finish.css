.finish { pointer-events: none }
.tape { stroke: var(--foreground); stroke-width: 30 }
rect { fill: var(--foreground) }
text { fill: var(--paper); font-size: 160px; font-weight: 600; text-anchor: middle }
