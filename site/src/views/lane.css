svg { width: 100%; max-width: 24rem; margin-inline: auto; border-radius: 0.45rem; overflow: hidden }
text { fill: var(--gold); font: italic 700 38px var(--font-heading) }

/* Everything rests where it ends up, which is all that's shown if motion is turned off. */
.pin { transform: translate(var(--fling), 30px) rotate(var(--spin)); transform-box: fill-box; transform-origin: center }
.ball { transform: translate(160px, 82px) scale(0.55) }

@media (prefers-reduced-motion: no-preference) {
  .ball { animation: roll 1s ease-out }
  .pin { animation: scatter 0.8s calc(0.65s + var(--lag)) ease-out backwards }
  text { animation: cheer 0.4s 1.4s backwards }
}

@keyframes roll {
  from { transform: translate(230px, 190px) scale(1.7) rotate(-700deg) }
}

@keyframes scatter {
  from { transform: none }
  45% { transform: translate(calc(var(--fling) * 0.7), -34px) rotate(50deg) }
}

@keyframes cheer {
  from { opacity: 0; translate: 0 14px }
}
