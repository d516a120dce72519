.welcome { gap: 0.75rem }
.lead { font: italic 700 1.35rem/1.2 var(--font-heading) }

dl { display: grid; grid-template-columns: 2.2rem 1fr; align-items: center; gap: 0.5rem 0.7rem; margin: 0 }
dt { padding-block: 0.3rem; border: 1.5px solid var(--teal); color: var(--ink); font-weight: 700; text-align: center }
dt.tape { border-color: #d5d0c2; background: #fff; color: #2c3440; font-family: var(--font-mono) }
dd { margin: 0 }

#progress { padding-top: 0.7rem; border-top: 1px dashed #b9ab86; font-weight: 700 }
