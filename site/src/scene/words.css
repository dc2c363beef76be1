.labels, .finish, .thought { pointer-events: none }
text { fill: var(--paper); font-size: 160px; font-weight: 600; text-anchor: middle }

.label rect { fill: var(--swing) }
.label.changed rect { fill: var(--change) }

.tape { stroke: var(--foreground); stroke-width: 30 }
.finish rect { fill: var(--foreground) }

.thought { fill: #fffdf7 }
.thought text { fill: #33211a; font-family: var(--font-heading); font-size: 220px; font-style: italic }

@media (prefers-reduced-motion: no-preference) {
  .thought { animation: occur 0.35s cubic-bezier(0.3, 1.5, 0.5, 1) }
}

@keyframes occur {
  from { transform: scale(0) }
}
