.keypad { display: flex; flex-wrap: wrap; gap: 0.5rem 1rem }
.marks { display: grid; flex: 100 1 27rem; grid-template-columns: repeat(12, 1fr); gap: 0.3rem }
.tools { display: flex; flex: 1 1 auto; gap: 0.3rem }

button { height: 3rem; min-width: 0; border: 0; border-radius: 0.6rem }
button:disabled { opacity: 0.35 }
button:focus-visible { outline: 3px solid var(--gold); outline-offset: 1px }

.key { padding: 0; background: var(--paper); stroke: var(--ink); box-shadow: 0 3px 0 #b9ab86 }
.key:active:enabled { translate: 0 2px; box-shadow: 0 1px 0 #b9ab86 }
.key svg { width: min(2.3rem, 100%); height: 2.3rem }
.penciling .key { background: #e2e0d8; stroke: var(--pencil) }
.penciling .key[aria-pressed="true"] { background: var(--gold) }

.tools button { flex: 1 1 auto; padding-inline: 0.85rem; background: var(--raised); color: var(--paper) }
.tools .ask { background: var(--red) }
.tools [aria-pressed="true"] { background: var(--gold); color: var(--old-ink) }

/* A pressed key keeps its gold in a high-contrast theme, and so it keeps its dark mark. */
@media (forced-colors: active) {
  .key { border: 1px solid; background: Canvas; stroke: LinkText }
  .penciling .key:not([aria-pressed="true"]) { background: Canvas; stroke: CanvasText }
  .penciling .key[aria-pressed="true"] { forced-color-adjust: none }
}

/* This width has to match ../screen.stet. */
@media (max-width: 700px) {
  .marks { grid-template-columns: repeat(6, 1fr) }
  button { height: 2.6rem }
  .tools button { padding-inline: 0.5rem }
}
