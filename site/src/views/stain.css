/* Each has a layer of its own, so that moving about the sheet doesn't run the filter again. */
.layer {
  position: absolute;
  inset: 0;
  width: 100%;
  height: 100%;
  overflow: visible;
  pointer-events: none;
  will-change: transform;
}

.dried { opacity: 0.26 }
.cup { filter: drop-shadow(2px 5px 3px rgb(40 20 0 / 0.4)) }
.straw { fill: none; stroke: #fffaf0; stroke-width: 6; stroke-linejoin: round }
.stripes { stroke: var(--teal); stroke-dasharray: 6 7 }
