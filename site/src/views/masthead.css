.masthead {
  display: flex;
  flex-wrap: wrap;
  align-items: center;
  gap: 0.6rem 0.75rem;
  padding-block: 1rem 1.25rem;
  color: var(--paper);
}

h1 { margin: 0 auto 0 0; font: italic 700 2rem/1.1 var(--font-heading); color: var(--gold) }
h1 span { color: var(--paper) }

nav, .actions { display: flex; align-items: center; border-radius: 2rem; background: var(--raised) }

a, button, .dead-end {
  display: grid;
  place-items: center;
  min-width: 2.5rem;
  height: 2.5rem;
  padding: 0;
  border: 0;
  border-radius: 2rem;
  background: none;
  box-shadow: none;
  color: inherit;
  font-weight: 600;
  text-decoration: none;
}

a:hover, button:hover:enabled { background: rgb(255 255 255 / 0.12) }
a:focus-visible, button:focus-visible { outline: 3px solid var(--gold) }
button:disabled, .dead-end { opacity: 0.35 }

.levels a { padding-inline: 1rem }
.levels [aria-current="true"] { background: var(--gold); color: var(--old-ink) }
.numbers { font-weight: 600; white-space: nowrap }

@media (max-width: 700px) {
  .masthead { justify-content: space-between; column-gap: 0.3rem; padding: 0.6rem 0.3rem 1.1rem }
  h1 { flex: 1 1 calc(100% - 8rem); font-size: 1.35rem }
  nav { order: 1 }
  .levels a { padding-inline: 0.8rem }
}
