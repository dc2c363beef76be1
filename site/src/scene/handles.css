.handle { cursor: cell }
circle { fill: color-mix(in srgb, var(--paper) 65%, transparent) }
circle, path { stroke: var(--foreground); stroke-width: 26; stroke-linecap: round }
.handle:hover circle { fill: var(--paper) }

@media (max-width: 760px) {
  .ring { transform: scale(1.4) }
}
