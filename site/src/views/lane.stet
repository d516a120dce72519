// A ball that rolls up a lane and sends the pins flying. Its style sheet does the moving.

// Each pin's place across the lane and its row, from the back row forward.
const rack: List<(Int, Int)> = [
  (-3, 3), (-1, 3), (1, 3), (3, 3), (-2, 2), (0, 2), (2, 2), (-1, 1), (1, 1), (0, 0),
]

pub view Lane() {
  <svg viewBox="0 0 320 130" role="img" aria-label="A ball knocks down all ten pins">
    <rect width="320" height="130" fill="#0b292c"/>
    <path d="M84 62H236L310 130H10Z" fill="#e2b26c"/>
    <path d="M114 62L70 130M145 62L130 130M175 62L190 130M206 62L250 130" stroke="#c8934a"/>
    for (across, row) in rack key (across, row) {
      // This keeps the pins from all falling alike.
      jitter = (row * 37 + across * 23).floor_mod(50)
      <g transform="translate({160 + across * 17} {86 - row * 6})">
        <g
          class="pin"
          style.--fling="{across * 14 + jitter - 25}px"
          style.--spin="{jitter + if across > 0 { 65 } else { -115 }}deg"
          style.--lag="{row * 35}ms"
        >
          <path
            d="M-5 0C-12-16-8-23-4-30C-2-35-6-39-5-44C-4-51 4-51 5-44C6-39 2-35 4-30C8-23 12-16 5 0Z"
            fill="#fffaf0"
            stroke="#b9ab86"
            stroke-width="0.6"
          />
          <path d="M-3.6-31h7.2M-3.5-35h7" stroke="#c8372d" stroke-width="2"/>
        </g>
      </g>
    }
    <g class="ball">
      <circle r="26" fill="#c8372d"/>
      <path d="M-7-10v0M6-12v0M2 3v0" stroke="#4a0f0b" stroke-width="7" stroke-linecap="round"/>
    </g>
    <text x="160" y="50" text-anchor="middle">"STRIKE!"</text>
  </svg>
}
