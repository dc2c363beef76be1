.cue, .thought { pointer-events: none }
text { text-anchor: middle; font-weight: 600 }

.cue { color: var(--hand) }
.cue.foot { color: var(--foot) }
.reach { fill: #ffffff1c; stroke: #fff6; stroke-width: 10 }
.goal circle { fill: none; stroke: currentColor; stroke-width: 20 }
.goal text { fill: currentColor; font-size: 170px; stroke: var(--paper); stroke-width: 40; stroke-linejoin: round; paint-order: stroke }

.thought { fill: #fffdf7 }
.thought text { fill: #33211a; font-family: var(--font-heading); font-size: 220px; font-style: italic }

@media (prefers-reduced-motion: no-preference) {
  .thought { animation: occur 0.35s cubic-bezier(0.3, 1.5, 0.5, 1) }
}

@keyframes occur {
  from { transform: scale(0) }
}
