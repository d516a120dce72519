.highlights { fill: var(--gold); opacity: 0.45; pointer-events: none }
.arrows { fill: var(--red); pointer-events: none }
.ring { fill: none; stroke: #f0a500; stroke-width: 5 }
.bonus { fill: none; stroke: var(--red); stroke-width: 2.5; stroke-linecap: round }

@media (forced-colors: active) {
  .highlights { opacity: 0.25 }
  .ring { stroke: Highlight }
}
