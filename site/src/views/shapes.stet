// The pieces that the sheet is drawn from. The handwriting is strokes, so it needs no font.
import ./layout { Rect }

// Each is drawn in a space that's 20 wide and 30 high.
table strokes(symbol: Char) -> Str {
  '0'  => "M10 2C3 3 1 13 2 19C3 27 8 29 12 28C18 25 20 15 18 8C17 3 13 1 8 4"
  '1'  => "M6 8L12 2C11 11 10 20 10 28"
  '2'  => "M3 9C4 1 16 0 17 8C17 15 7 21 2 28C8 26 13 27 19 27"
  '3'  => "M3 5C9 0 18 2 16 8C15 12 11 13 8 14C20 13 21 26 10 28C7 29 4 27 2 25"
  '4'  => "M9 2C7 9 4 15 1 19C7 19 13 19 19 18M15 7C14 14 14 21 13 29"
  '5'  => "M17 3L6 3L4 14C12 9 20 14 17 22C15 29 6 30 2 25"
  '6'  => "M15 2C7 5 2 14 3 22C4 30 16 30 17 21C17 13 6 13 3 21"
  '7'  => "M2 4C8 4 13 3 18 3C14 11 10 19 8 29"
  '8'  => "M16 6C14 0 4 1 4 8C5 14 17 15 17 22C17 30 3 30 3 23C3 16 16 13 16 6"
  '9'  => "M17 6C14 0 3 2 3 10C4 17 15 15 17 5C17 13 16 21 13 29"
  'X'  => "M1 2C7 10 13 20 19 28M19 1C13 10 7 19 1 29"
  '/'  => "M19 0C13 9 7 20 1 30"
  else => "M3 16C8 15 13 15 18 14"
}

// Writes digits and marks in the middle of a rectangle, a little crookedly.
pub view Handwriting(text: Str, within: Rect, size: F64, ...g) {
  live tilt = (within.wobble(1.0) * 5.0).to_fixed(1)

  <g
    class="handwriting"
    data-text={text}
    transform="translate({within.center_x()} {within.center_y()}) rotate({@tilt}) scale({size / 30.0})"
    ...
  >
    for i, symbol in text.chars.list() key (i, symbol) {
      left = 21 * i - 21 * text.char_count() / 2
      <path d={strokes(symbol)} transform="translate({left} -15)" pathLength="1"/>
    }
  </g>
}

pub view Area(of: Rect, ...rect) {<rect x={of.x} y={of.y} width={of.width} height={of.height} .../>}

// Prints words in the middle of a rectangle.
pub view Print(within: Rect, children: view(), ...text) {
  <text x={within.center_x()} y={within.center_y()} text-anchor="middle" dy="0.35em" ...>
    children()
  </text>
}
