@import "stet/look";

@palette { color: #c8442b; gray: warm }

:root {
  --font-heading: "Iowan Old Style", "Palatino Linotype", Palatino, Georgia, serif;
  --paper: light-dark(#fbf6ec, #1b1a24);
  --meadow: light-dark(#587b4e, #1c302e);
  --chalk: light-dark(#fffdf7, #e8e6f5);
  --hand: light-dark(#d5402a, #ff7a5e);
  --foot: light-dark(#0f7f86, #45cfd0);
  --swing: light-dark(#7b3fc9, #cba4ff);
  --change: light-dark(#1558d6, #8ab8ff);
  --unused: light-dark(#9d8f82, #918b9e);
}

body { background: var(--paper) }

.page {
  display: grid;
  grid-template-columns: minmax(0, 1fr) 23rem;
  height: 100dvh;
}

.crag { display: flex; flex-direction: column; min-height: 0; background: var(--meadow) }
.stage { display: flex; flex: 1; flex-direction: column; overflow: hidden; user-select: none }
.picture { position: relative; flex: 1 }
.picture > svg { position: absolute; inset: 0; width: 100%; height: 100% }

.wall { cursor: crosshair; touch-action: none }
.wall.dragging { cursor: grabbing }

.line { fill: none; stroke: var(--chalk); stroke-width: 46; stroke-linecap: round; stroke-linejoin: round; opacity: 0.85 }
.line.delicate { stroke-width: 66; stroke-dasharray: 0 110 }
.line.approach { stroke-width: 24; stroke-dasharray: 120 120; opacity: 0.6 }
.line.swing { stroke: var(--swing); stroke-width: 30; opacity: 0.6 }

.notebook {
  display: flex;
  flex-direction: column;
  gap: 1rem;
  padding: 1.25rem 1.25rem 0;
  overflow-y: auto;
}

.notebook h1 { margin: 0; font-size: 1.6rem; line-height: 1.15 }
.notebook > header p { margin: 0.35rem 0 0; color: var(--muted-foreground) }

@media (max-width: 760px) {
  .page { display: block; height: auto }
  .stage { flex: none; max-height: 78dvh }
  .picture { flex: 0 1 120vw }
}
