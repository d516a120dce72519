/* The words give way and scroll, down to two lines, so the marks and the buttons stay in sight. */
.hint { grid-template-rows: auto minmax(2.75rem, 1fr); overflow-y: auto; border-top: 5px solid var(--gold); padding-top: 0.4rem }
header { display: flex; align-items: center; justify-content: space-between }
footer { display: flex; justify-content: end; gap: 0.5rem; margin-top: 0.25rem }
.pencil-in { margin-inline-end: auto }

.words { display: flex; flex-direction: column; gap: 0.55rem; overflow-y: auto }
.lead { font: 700 1.15rem/1.3 var(--font-heading); text-wrap: balance }
.rules { color: #4c5556; font-size: 0.8rem }
.notice { font-style: italic }
.conclusions { font-weight: 600 }

.answers {
  display: flex;
  flex-wrap: wrap;
  gap: 0 0.7rem;
  margin: 0;
  padding: 0.3rem 0.45rem;
  border-radius: 0.45rem;
  background: rgb(23 70 194 / 0.08);
  font-size: 0.8rem;
  line-height: 1.3;
  list-style: none;
}

.answers b { color: var(--ink) }

/* This stays over the bottom of the words for as long as there are more of them below. */
.more { position: sticky; bottom: 0; flex: none; display: grid; justify-content: center; height: 1.25rem; margin-top: -0.55rem; background: linear-gradient(transparent, var(--paper)) }
.more span { display: flex; align-items: center; gap: 0.2rem; padding: 0 0.6rem; border-radius: 1rem; background: var(--gold); font-size: 0.75rem; font-weight: 700 }

@supports (container-type: scroll-state) {
  .words { container-type: scroll-state }
  .more { margin-top: -1.8rem; scale: 0 }

  @container scroll-state(scrollable: bottom) {
    .more { scale: 1 }
  }
}

/* Where a browser can't tell that, a blank strip after the last words covers it. */
@supports not (container-type: scroll-state) {
  .words::after { content: ""; flex: none; z-index: 1; height: 1.25rem; margin-top: -1.8rem; background: var(--paper) }
}

@media (prefers-reduced-motion: no-preference) {
  .words { animation: unfold 0.25s ease-out }
}

@keyframes unfold {
  from { opacity: 0; translate: 0 -0.4rem }
}
