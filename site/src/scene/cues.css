.cue { color: var(--hand); pointer-events: none }
.cue.foot { color: var(--foot) }
.reach { fill: #ffffff1c; stroke: #fff6; stroke-width: 10 }
.goal circle { fill: none; stroke: currentColor; stroke-width: 20 }
.goal text { fill: currentColor; font-size: 170px; font-weight: 600; text-anchor: middle; stroke: var(--paper); stroke-width: 40; stroke-linejoin: round; paint-order: stroke }
