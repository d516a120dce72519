.highlights { fill: var(--gold); opacity: 0.45; pointer-events: none }
.arrows { fill: var(--red); pointer-events: none }
.bonus { fill: none; stroke: var(--red); stroke-width: 2.5; stroke-linecap: round }
