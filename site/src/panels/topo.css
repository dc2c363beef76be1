.topo { display: grid; gap: 0.5rem; padding-block: 0.85rem; border-block: 1px solid var(--border) }
h2 { margin: 0; font-family: var(--font-heading); font-size: 1.4rem; font-style: italic; font-weight: 500; color: var(--primary-text) }

dl { display: grid; grid-template-columns: repeat(4, 1fr); gap: 0; margin: 0 }
dl div { display: flex; flex-direction: column-reverse; margin: 0 }
dt { font-size: 0.78rem; color: var(--muted-foreground) }
dd { margin: 0; font-size: 1.25rem; font-weight: 600; line-height: 1.15; font-variant-numeric: tabular-nums }

ul { display: flex; flex-wrap: wrap; gap: 0.2rem 0.45rem; margin: 0; padding: 0; font-size: 0.78rem; color: var(--muted-foreground) }
li { display: flex; align-items: center; gap: 0.25rem; margin: 0 }

.swatch { width: 0.75rem; height: 0.7rem; border-radius: 45% 55% 40% 50% }
.hands { background: var(--hand) }
.feet { background: var(--foot) }
.both { background: linear-gradient(var(--hand) 50%, var(--foot) 50%) }
.unused { background: var(--unused) }
.stroke { width: 1rem }
.slow { border-top: 4px dotted var(--unused) }
.flick { border-top: 2px solid var(--swing) }
