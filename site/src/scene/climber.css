.climber {
  --skin: light-dark(#9c5f3c, #d99c70);
  --shirt: #ffc531;
  --trousers: light-dark(#24365e, #16203f);
  pointer-events: none;
  filter: drop-shadow(34px 44px 0 #3a1c1030);
}

.arm, .leg, .sleeve, .trousers, .vents, .chalk-rim { fill: none; stroke-linecap: round; stroke-linejoin: round }
.arm, .leg { stroke: var(--skin) }
.hand, .neck { fill: var(--skin) }
.hand { stroke: #fffa; stroke-width: 10 }
.sleeve { stroke: var(--shirt) }
.shirt { fill: var(--shirt) }
.stripe { fill: #f08c1e }
.trousers { stroke: var(--trousers) }
.seat { fill: var(--trousers) }
.shoe { fill: #1d1b22 }
.chalk-bag { fill: #e2553b }
.chalk-rim { stroke: #fff; stroke-width: 14 }
.hair { fill: #33211a }
.helmet { fill: #fdfdfb }
.vents { stroke: #b9bcc6; stroke-width: 9 }
