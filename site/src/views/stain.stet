// The spilled drink, which dries up as the sheet is filled in.
import ./layout { Layout, Rect }
import ./puddle { outlines, path_of }

// The cup lies at the top of the paper, this far from its right edge.
fn cup_x(layout: Layout) -> F64 {
  layout.width() - if layout.is_tall { 115.0 } else { 330.0 }
}

// The pool and the drops between the cup and the first row.
fn splash(layout: Layout) -> List<Rect> {
  x = cup_x(layout)
  [
    Rect { x: x - 44.0, y: 24.0, width: 44.0, height: 22.0 },
    Rect { x: x - 80.0, y: 46.0, width: 88.0, height: 34.0 },
    Rect { x: x - 110.0, y: 80.0, width: 140.0, height: 34.0 },
    Rect { x: x - 128.0, y: 44.0, width: 17.0, height: 17.0 },
    Rect { x: x + 50.0, y: 64.0, width: 15.0, height: 15.0 },
  ]
}

fn puddle(spots: [Rect], layout: Layout, shore: F64) -> Text {
  path_of(outlines(spots.list() + splash(layout), layout.width(), layout.height(), shore))
}

// `soaked` is all that the drink reached, and `wet` is what hasn't been written in again.
pub view Stain(layout: Layout, soaked: [Rect], wet: [Rect]) {
  live dried_shape = puddle(soaked, layout, 0.14)
  live wet_shape = puddle(wet, layout, 0.4)

  <svg viewBox="0 0 {layout.width()} {layout.height()}" aria-hidden="true">
    <path class="dried" d={@dried_shape}/>
    if not wet.is_empty() {
      <Mottling/>
      <clipPath id="puddle"><path d={@wet_shape}/></clipPath>
      <g class="wet" clip-path="url(#puddle)">
        <path d={@wet_shape} fill="url(#mottling)" stroke-width="16" stroke-opacity="0.1"/>
        <path d={@wet_shape} fill="none" stroke-width="7" stroke-opacity="0.15"/>
        <path d={@wet_shape} fill="none" stroke-width="2.5" stroke-opacity="0.55"/>
      </g>
      <Cup x={cup_x(layout)}/>
    }
  </svg>
}

// The lighter and darker patches of wet paper.
view Mottling() {
  <radialGradient id="patch">
    <stop stop-color="#b9772c" stop-opacity="0.38"/>
    <stop offset="1" stop-color="#b9772c" stop-opacity="0"/>
  </radialGradient>
  <pattern
    id="mottling"
    width="310"
    height="230"
    patternUnits="userSpaceOnUse"
    patternTransform="rotate(24)"
  >
    <rect width="310" height="230" fill="#e6c391"/>
    <g fill="url(#patch)">
      <ellipse cx="80" cy="60" rx="80" ry="55"/>
      <ellipse cx="235" cy="90" rx="55" ry="70"/>
      <ellipse cx="130" cy="175" rx="70" ry="50"/>
      <circle cx="270" cy="195" r="34"/>
    </g>
  </pattern>
}

view Cup(x: F64) {
  <g class="cup" transform="translate({x} 36) rotate(-20)">
    <path fill="#3a1d0a" opacity="0.25" d="M-4-24L94-14Q102 6 94 28L-4 39Z"/>
    <path class="straw" d="M20 4L-44 16L-62 4"/>
    <path class="straw stripes" d="M20 4L-44 16L-62 4"/>
    <path fill="#fffaf0" d="M0-32L92-21Q100 0 92 21L0 32Z"/>
    <path fill="#c8372d" d="M26-29Q36 0 26 29L68 24Q76 0 68-24Z"/>
    <path fill="#fffaf0" d="M52-13L55-3L63 0L55 3L52 13L49 3L41 0L49-3Z"/>
    <path fill="#3a1d0a" opacity="0.14" d="M0 16L95 10L92 21L0 32Z"/>
    <ellipse rx="11" ry="32" fill="#4a240c" stroke="#fffaf0" stroke-width="4"/>
    <path class="straw" d="M2 7.4L-20 11.5"/>
  </g>
}
