.hold { --upper: var(--unused); --lower: var(--unused) }
.hands { --upper: var(--hand); --lower: color-mix(in oklab, var(--hand) 84%, black) }
.feet { --upper: var(--foot); --lower: color-mix(in oklab, var(--foot) 84%, black) }
.both { --upper: var(--hand); --lower: var(--foot) }

.upper { fill: var(--upper); transition: fill 0.3s }
.lower { fill: var(--lower); transition: fill 0.3s }
.shadow { fill: #3a1c1040 }
.bolt { fill: #0005 }

.hold, .scar { cursor: grab }
.target { fill: transparent }
.hold:hover .target { fill: #fff6 }
.scar { fill: #fff2; stroke: var(--unused); stroke-width: 20; stroke-dasharray: 42 29 }
.selection { fill: none; stroke: var(--foreground); stroke-width: 24; pointer-events: none }

@media (prefers-reduced-motion: no-preference) {
  .sprout { animation: sprout 0.45s cubic-bezier(0.3, 1.9, 0.5, 1) backwards }
}

@keyframes sprout {
  from { transform: scale(0) }
}
