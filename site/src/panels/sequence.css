.sequence { display: flex; flex: 1; flex-direction: column; gap: 0.4rem; min-height: 11rem }
p { margin: 0 }
.nothing { padding-top: 1.5rem; text-align: center; color: var(--muted-foreground) }

.changes {
  display: flex;
  align-items: center;
  justify-content: space-between;
  padding: 0.2rem 0.2rem 0.2rem 0.7rem;
  border-radius: var(--radius);
  background: color-mix(in srgb, var(--change) 13%, transparent);
  color: var(--change);
  font-size: 0.8rem;
  font-weight: 600;
}

.changes button { flex: none }

ol { flex: 1 1 0; margin: 0 -0.5rem; padding: 0 0 1rem; overflow-y: auto; list-style: none; scrollbar-width: thin }
li { margin: 0; padding: 0 }

.entry {
  display: flex;
  align-items: center;
  gap: 0.5rem;
  box-sizing: border-box;
  width: 100%;
  height: 32px;
  min-height: 0;
  padding: 0 0.5rem;
  border-radius: var(--radius);
  white-space: nowrap;
  font-variant-numeric: tabular-nums;
}

.entry:has(.landing) { flex-wrap: wrap; align-content: center; row-gap: 0; height: auto; min-height: 50px }
.landing { flex: 100%; padding-left: 2rem; font-size: 0.78rem; line-height: 1.3; text-align: left; white-space: normal }

button.entry:hover { background: #8881 }
button.entry[aria-current] { background: #ffc53155 }
del.entry { color: var(--muted-foreground); text-decoration: none }
del :is(.what, .distance, .landing) { text-decoration: line-through }
del .dot { opacity: 0.35 }

.ordinal { min-width: 1.5rem; text-align: right; color: var(--muted-foreground) }
.dot { flex: none; width: 0.6rem; height: 0.6rem; border-radius: 40%; background: var(--hand) }
.dot.foot { background: var(--foot) }
.distance { margin-left: auto; color: var(--muted-foreground) }
.added :is(.what, .distance), .altered .distance { color: var(--change); font-weight: 600 }

.tag { padding: 0 0.4rem; border-radius: 1rem; font-size: 0.72rem; color: var(--paper) }
.tag.delicate { padding: 0; font-size: 0.8rem; line-height: 1; color: var(--muted-foreground); font-style: italic }
.tag.swing { background: var(--swing) }
.tag.match { background: var(--foreground) }
.tag.new { background: var(--change) }

@media (max-width: 760px) {
  .sequence { height: 20rem; flex: none }
}

@media (prefers-reduced-motion: no-preference) {
  ol { scroll-behavior: smooth }
}
