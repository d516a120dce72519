.masthead {
  display: flex;
  flex-wrap: wrap;
  align-items: center;
  gap: 0.6rem 0.75rem;
  padding-block: 1rem 1.25rem;
  color: var(--paper);
}

hgroup { margin-right: auto }
hgroup p { margin: 0; color: inherit; font-size: 0.85rem; opacity: 0.85 }
h1 { margin: 0; font: italic 700 2rem/1.1 var(--font-heading); color: var(--gold) }
h1 span { color: var(--paper) }

nav, .actions { display: flex; align-items: center; border-radius: 2rem; background: var(--raised) }

a, button, .dead-end {
  display: grid;
  place-items: center;
  min-width: 2.5rem;
  height: 2.5rem;
  padding: 0;
  border: 0;
  border-radius: 2rem;
  background: none;
  box-shadow: none;
  color: inherit;
  font-weight: 600;
  text-decoration: none;
}

a:hover, button:hover:enabled { background: rgb(255 255 255 / 0.12) }
a:focus-visible, button:focus-visible { outline: 3px solid var(--gold) }
button:disabled, .dead-end { opacity: 0.35 }

.levels a { padding-inline: 1rem }
.levels [aria-current="true"] { background: var(--gold); color: var(--old-ink) }
.numbers { font-weight: 600; white-space: nowrap }

/* The slip beside the sheet says the same at more length. */
@media (min-width: 1100px) {
  hgroup p { display: none }
}

/* This width has to match ../screen.stet. */
@media (max-width: 700px) {
  .masthead { justify-content: space-between; column-gap: 0.3rem; padding: 0.6rem 0.3rem 1.1rem }
  hgroup { flex: 1 1 calc(100% - 8.5rem) }
  h1 { font-size: clamp(1.1rem, 5.4vw, 1.6rem) }
  nav { order: 1 }
  .levels a { padding-inline: 0.8rem }
}
