.total { stroke: var(--old-ink) }
.worked-out { stroke: var(--ink); opacity: 0.75 }
.total.wrong { stroke: var(--red) }

.tape { fill: #fff; stroke: #cfc5a8 }
.tape-label { fill: #55606a; font: 700 14px var(--font-mono) }
.count { fill: #2c3440; font: 700 24px var(--font-mono) }
.count.wrong { fill: var(--red) }

.sign { fill: none; stroke: var(--green); stroke-width: 2.5; stroke-linecap: round; stroke-linejoin: round }
.wrong .sign { stroke: var(--red) }

@media (forced-colors: active) {
  .tape { fill: Canvas; stroke: CanvasText }
  .tape-label, .count { fill: CanvasText }
}
