.hint { grid-template-rows: auto minmax(0, 1fr) auto; border-top: 5px solid var(--gold); padding-top: 0.4rem }
header { display: flex; align-items: center; justify-content: space-between }
footer { display: flex; justify-content: end; gap: 0.5rem; margin-top: 0.25rem }

.words { display: grid; align-content: start; gap: 0.55rem; overflow-y: auto }
.lead { font: 700 1.15rem/1.3 var(--font-heading); text-wrap: balance }
.rules { color: #4c5556; font-size: 0.8rem }
.conclusions { font-weight: 600 }

.answers { margin: 0; padding: 0.5rem 0.7rem; border-radius: 0.45rem; background: rgb(23 70 194 / 0.08); list-style: none }
.answers b { color: var(--ink) }

@media (prefers-reduced-motion: no-preference) {
  .words { animation: unfold 0.25s ease-out }
}

@keyframes unfold {
  from { opacity: 0; translate: 0 -0.4rem }
}
