.paper {
  position: relative;
  border-radius: 4px;
  background: linear-gradient(160deg, #fffaea, var(--paper) 60%, #f6ecd2);
  box-shadow: 0 1px 0 #d9ccaa, 0 3px 0 #efe4c8, 0 14px 30px rgb(0 0 0 / 0.4);
  user-select: none;
}

.sheet { position: relative; display: block; width: 100% }

.league { fill: var(--red); font: 700 13px var(--font-sans); letter-spacing: 0.18em }
.team { fill: var(--old-ink); font: italic 700 30px var(--font-heading) }
.name { fill: var(--old-ink); font: italic 700 24px var(--font-heading) }
.heading { fill: var(--teal); stroke: var(--teal); stroke-width: 2 }
.frame-number { fill: var(--paper); font: 700 17px var(--font-sans) }
.rule { fill: none; stroke: var(--teal); stroke-width: 2 }

.pinned { position: absolute; inset-inline: 0; bottom: 0; pointer-events: none }
.pinned svg { position: sticky; top: 0; display: block; width: 100% }
.pinned .name { fill: var(--paper); font-size: 21px }

.cursor { fill: none; stroke: var(--ink); stroke-width: 4.5; pointer-events: none }
.cursor.penciling { stroke: var(--pencil); stroke-dasharray: 7 4 }

.stamp { opacity: 0.85 }
.stamp rect { fill: none; stroke: var(--red); stroke-width: 4 }
.stamp text { fill: var(--red); font: 800 25px var(--font-sans); letter-spacing: 0.08em }

/* A high-contrast theme drops the gradient, which would let the table show through. */
@media (forced-colors: active) {
  .paper { background: Canvas; outline: 1px solid }
}

@media (prefers-reduced-motion: no-preference) {
  .stamp { animation: stamp 0.35s ease-in }
}

@keyframes stamp {
  from { opacity: 0; scale: 2.5 }
}
