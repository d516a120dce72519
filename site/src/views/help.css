.help { width: min(38rem, 100vw - 1rem); max-width: none; background: var(--paper); color: var(--old-ink) }
h2 { font: italic 700 1.6rem var(--font-heading); outline: none }
h3 { margin: 1.1rem 0 0.4rem; color: var(--red); font: 700 0.75rem var(--font-sans); letter-spacing: 0.14em; text-transform: uppercase }
p, ul { margin: 0; color: inherit }

svg { display: block; width: 100%; max-width: 26rem; margin-block: 0.2rem 0.5rem }
.box { fill: none; stroke: var(--teal); stroke-opacity: 0.4 }
.wet { fill: #e6c391 }
.frame, .then { fill: none; stroke: var(--teal); stroke-width: 2 }
.survived { stroke: var(--old-ink) }
.ink { stroke: var(--ink) }
