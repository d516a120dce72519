.roll { cursor: pointer; outline: none; -webkit-tap-highlight-color: transparent }
.box { fill: transparent; stroke: var(--teal); stroke-opacity: 0.4 }

@media (hover: hover) {
  .roll:hover .box { fill: rgb(255 255 255 / 0.3) }
}

.survived { stroke: var(--old-ink) }
.ink { stroke: var(--ink) }
.illegal .ink { stroke: var(--red) }
.illegal .box { fill: rgb(192 49 42 / 0.16); stroke: var(--red); stroke-opacity: 1; stroke-dasharray: 4 3 }
.pencil { stroke: var(--pencil) }

@media (forced-colors: active) {
  .roll:hover .box { fill-opacity: 0.3 }
}

@media (prefers-reduced-motion: no-preference) {
  .ink :global(path) { stroke-dasharray: 1.1; animation: write 0.28s ease-out }
}

@keyframes write {
  from { stroke-dashoffset: 1.1 }
}
