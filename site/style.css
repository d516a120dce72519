@import "stet/look";

@palette { color: #17656b; gray: warm }

:root {
  --font-heading: "Iowan Old Style", "Palatino Linotype", Georgia, "Liberation Serif", serif;
  --font-mono: ui-monospace, Menlo, Consolas, "DejaVu Sans Mono", monospace;
  --table: #0e3539;
  --raised: #1f5258;
  --paper: #fdf6e0;
  --teal: #17656b;
  --red: #c0312a;
  --green: #1d7a3e;
  --gold: #ffc94d;
  --old-ink: #26222b;
  --ink: #1746c2;
  --pencil: #37393f;
}

/* A high-contrast theme recolors text and backgrounds but not drawings, so these take its colors
   here. It has none for right and wrong, which just follow it from light to dark. */
@media (forced-colors: active) {
  svg {
    --paper: Canvas;
    --teal: color-mix(in srgb, CanvasText 60%, Canvas);
    --old-ink: CanvasText;
    --ink: LinkText;
    --pencil: CanvasText;
    --red: #b00d0d;
    --green: #0b6629;
  }
}

@media (forced-colors: active) and (prefers-color-scheme: dark) {
  svg { --red: #ff8577; --green: #6fdc8c }
}

:root { background: var(--table) url(/formica.svg) }
body { background: none }

.table {
  max-width: 96rem;
  margin-inline: auto;
  padding: 0 1.5rem 2rem;
  background: none;
}

main { display: grid; grid-template-columns: minmax(0, 1fr); gap: 1.1rem 1.25rem }

/* On a wide screen the hint has a column of its own, so that it never covers the sheet. */
@media (min-width: 1100px) {
  main { grid-template-columns: minmax(0, 1fr) 22rem; grid-template-rows: auto auto 1fr; align-items: start }
  aside { grid-area: 1 / 2 / 4 }
  .hinting aside { position: sticky; top: 0.5rem }
  .hinting aside > * { max-height: calc(100dvh - 5.5rem) }
}

@media (max-width: 1099px) {
  main:not(.hinting) aside { order: 1 }
  main.solved aside { order: -1 }
}

/* Otherwise a hint stays at the bottom of the window, and a box is scrolled clear of it. A wide
   phone on its side is too low for that, so there it follows the keypad.

   The 700px and 500px, here and below, have to match src/screen.stet. */
@media (max-width: 700px), (max-width: 1099px) and (min-height: 500px) {
  .hinting aside { position: sticky; bottom: 0; z-index: 1 }
  .hinting aside > * { max-height: 48dvh }
  .hinting .roll { scroll-margin-bottom: calc(48dvh + 1.5rem) }
  .toasts { --toasts-inset: 0.5rem 0.5rem auto auto }
}

/* A slip of paper beside the sheet. */
.slip {
  display: grid;
  align-content: start;
  gap: 0.5rem;
  padding: 0.85rem 1rem 1rem;
  border-radius: 4px;
  background: var(--paper);
  color: var(--old-ink);
  box-shadow: 0 8px 20px rgb(0 0 0 / 0.3);
}

.slip h2 { margin: 0; color: var(--red); font: 700 0.75rem var(--font-sans); letter-spacing: 0.14em; text-transform: uppercase }
.slip p { margin: 0 }

dialog.confirm { background: var(--paper); color: var(--old-ink) }

@media (max-width: 700px) {
  :root { scroll-padding-top: 9.5rem }
  .table { padding: 0 0.4rem 1rem }

  /* The keypad stays under the thumb, and gives up its place to a hint. */
  .dock, .hinting aside { position: sticky; bottom: 0; z-index: 1; margin-inline: -0.4rem; padding: 0.5rem; background: var(--table) }
  .solved .dock { position: static }
  .hinting .dock { display: none }

  /* A box that gets the focus is scrolled clear of the keypad. */
  .roll { scroll-margin-bottom: 10.5rem }
}
