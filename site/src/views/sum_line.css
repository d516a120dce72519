.sum { display: flex; flex-wrap: wrap; align-items: center; gap: 0.3rem }

.term {
  display: grid;
  align-self: stretch;
  align-content: start;
  min-width: 3.2rem;
  padding: 0.25rem 0.5rem;
  border-radius: 0.45rem;
  background: rgb(23 101 107 / 0.1);
  line-height: 1.25;
  text-align: center;
}

/* On a phone a hint has half the window, so its tiles are tighter. */
/* This width has to match ../screen.stet. */
@media (max-width: 700px) {
  .term { padding: 0.1rem 0.4rem; line-height: 1.15 }
}

.key { background: rgb(255 201 77 / 0.5) }
small { color: #4c5556; font-size: 0.75rem }
b { font-size: 1.1rem; font-variant-numeric: tabular-nums; white-space: nowrap }
.operator { font-weight: 700 }
