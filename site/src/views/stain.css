/* It has a layer of its own, so that moving about the sheet doesn't paint it again. */
svg {
  position: absolute;
  inset: 0;
  width: 100%;
  height: 100%;
  overflow: visible;
  pointer-events: none;
  will-change: transform;
}

.dried { fill: #b9772c; fill-opacity: 0.13; stroke: #8a4d14; stroke-opacity: 0.12; stroke-width: 1.5 }
.wet { stroke: #73390d }
.straw { fill: none; stroke: #fffaf0; stroke-width: 6; stroke-linejoin: round }
.stripes { stroke: var(--teal); stroke-dasharray: 6 7 }

/* The writing on it may be light, so the drink only tints the paper. */
@media (forced-colors: active) and (prefers-color-scheme: dark) {
  .wet { opacity: 0.3 }
}
