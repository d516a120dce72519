.finish { gap: 0.7rem; padding-top: 1rem }
.lead { font: italic 700 1.5rem/1.2 var(--font-heading) }
b { font-size: 1.25rem; font-variant-numeric: tabular-nums }
