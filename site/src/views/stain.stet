// The spilled drink. It's a blob on each wet spot, which a filter runs together into one puddle.
import ./layout { Layout, Rect }

// The cup lies at the top of the paper, this far from its right edge.
fn cup_x(layout: Layout) -> F64 {
  layout.width() - if layout.is_tall { 120.0 } else { 330.0 }
}

// `soaked` is all that the drink reached, and `wet` is what hasn't been written in again.
pub view Stain(layout: Layout, soaked: [Rect], wet: [Rect]) {
  <svg class="layer dried" viewBox="0 0 {layout.width()} {layout.height()}" aria-hidden="true">
    <PuddleFilter/>
    <g filter="url(#puddle)">
      <Blobs spots={soaked} spread={9.0}/>
      <Splash x={cup_x(layout)}/>
    </g>
  </svg>
  <svg class="layer wet" viewBox="0 0 {layout.width()} {layout.height()}" aria-hidden="true">
    <g filter="url(#puddle)">
      <Blobs spots={wet} spread={2.0}/>
      if not wet.is_empty() { <Splash x={cup_x(layout)}/> }
    </g>
    if not wet.is_empty() { <Cup x={cup_x(layout)}/> }
  </svg>
}

view Blobs(spots: [Rect], spread: F64) {
  for i, spot in spots key i {
    grown = spread * (1.0 + 0.6 * spot.wobble(2.0))
    <rect
      x={spot.x - grown}
      y={spot.y - grown}
      width={spot.width + 2.0 * grown}
      height={spot.height + 2.0 * grown}
      rx="16"
    />
  }
}

view Splash(x: F64) {
  <g transform="translate({x} 0)">
    <path d="M-4 26C-40 22-96 36-88 58C-84 72-120 78-124 122H30C34 92-6 84 8 56Z"/>
    <circle cx="-132" cy="42" r="11"/>
    <circle cx="-166" cy="62" r="9"/>
    <circle cx="58" cy="78" r="10"/>
  </g>
}

view Cup(x: F64) {
  <g class="cup" transform="translate({x} 36) rotate(-20)">
    <path class="straw" d="M20 4L-44 16L-62 4"/>
    <path class="straw stripes" d="M20 4L-44 16L-62 4"/>
    <path fill="#fffaf0" d="M0-32L92-21Q100 0 92 21L0 32Z"/>
    <path fill="#c8372d" d="M26-29Q36 0 26 29L68 24Q76 0 68-24Z"/>
    <path fill="#fffaf0" d="M52-13L55-3L63 0L55 3L52 13L49 3L41 0L49-3Z"/>
    <path fill="#3a1d0a" opacity="0.14" d="M0 16L95 10L92 21L0 32Z"/>
    <ellipse rx="11" ry="32" fill="#4a240c" stroke="#fffaf0" stroke-width="4"/>
    <path class="straw" d="M2 7.4L-20 11.5"/>
  </g>
}

// Blurs the blobs into each other, roughens the outline, and darkens it as a drying stain does.
view PuddleFilter() {
  <filter
    id="puddle"
    x="-10%"
    y="-15%"
    width="120%"
    height="130%"
    color-interpolation-filters="sRGB"
  >
    <feGaussianBlur in="SourceAlpha" stdDeviation="7" result="blurred"/>
    <feTurbulence type="fractalNoise" baseFrequency="0.022" numOctaves="2" seed="7" result="noise"/>
    <feDisplacementMap
      in="blurred"
      in2="noise"
      scale="20"
      xChannelSelector="R"
      yChannelSelector="G"
    />
    <feGaussianBlur stdDeviation="1.2"/>
    <feColorMatrix values="0 0 0 0 0.45  0 0 0 0 0.22  0 0 0 0 0.05  0 0 0 22 -10" result="shape"/>
    <feGaussianBlur stdDeviation="3.5" result="soft"/>
    <feComposite in="shape" in2="soft" operator="out" result="rim"/>
    <feColorMatrix in="noise" values="0 0 0 0 0.74  0 0 0 0 0.46  0 0 0 0 0.14  0 0 0.55 0 0.14"/>
    <feComposite in2="shape" operator="in" result="body"/>
    <feComposite in="rim" in2="body"/>
  </filter>
}
