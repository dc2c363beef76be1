.fitting { display: grid; gap: 0.5rem }
.height { display: flex; align-items: center; gap: 0.75rem }
.height input { flex: 1; min-width: 0 }
output { min-width: 6.8em; text-align: right; white-space: nowrap; font-weight: 600; font-variant-numeric: tabular-nums }
small, .keep { font-weight: 400; color: var(--muted-foreground) }
