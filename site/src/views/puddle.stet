// Runs wet rectangles together into a puddle, and traces its edge by marching squares. An SVG
// filter can do the same, but takes a fifth of a second for each frame without a graphics card.
import ./layout { Rect }

const spacing = 6.0
const soak = 15.0

// The grid overhangs the paper, so that its border is dry and every outline closes.
const overhang = 48.0

// How wet the paper is at each point of a grid, from 0 to 1, row by row.
type Wetness { columns: Int, rows: Int, levels: List<F64> }

fn position(line: Int) -> F64 { F64(line) * spacing - overhang }

fn line_at(place: F64, lines: Int) -> Int {
  ((place + overhang) / spacing).to_int_clamped(1, lines - 2)
}

// Rises smoothly from 0 to 1 across an edge, so that two rectangles that touch leave no seam.
fn ramp(distance: F64) -> F64 {
  t = (0.5 + distance / (2.0 * soak)).clamp(0.0, 1.0)
  t * t * (3.0 - 2.0 * t)
}

fn Wetness.of(spots: [Rect], width: F64, height: F64) -> Wetness {
  columns = ((width + 2.0 * overhang) / spacing).to_int_clamped(3, 1000)
  rows = ((height + 2.0 * overhang) / spacing).to_int_clamped(3, 1000)
  var levels = List.filled(columns * rows, 0.0)
  for spot in spots {
    for row in line_at(spot.y - soak, rows)..=line_at(spot.bottom() + soak, rows) {
      down = ramp(position(row) - spot.y) - ramp(position(row) - spot.bottom())
      for column in line_at(spot.x - soak, columns)..=line_at(spot.right() + soak, columns) {
        across = ramp(position(column) - spot.x) - ramp(position(column) - spot.right())
        levels[row * columns + column] += across * down
      }
    }
  }

  Wetness { columns, rows, levels }
}

// Two neighboring points of the grid that the edge passes between.
type Crossing { wet: Int, dry: Int }

// Maps each crossing to the next one along the edge.
fn Wetness.crossings(self, shore: F64) -> Map<Crossing, Crossing> {
  var next = Map<Crossing, Crossing>()
  for at in 0..(@rows - 1) * @columns - 1 {
    corners = [at, at + 1, at + @columns + 1, at + @columns]
    for side in 0..4 {
      entry = Crossing { wet: corners[(side + 1) % 4], dry: corners[side] }
      if @levels[entry.wet] < shore or @levels[entry.dry] >= shore { continue }

      var last = side + 1
      while @levels[corners[(last + 1) % 4]] >= shore { last += 1 }
      next[entry] = Crossing { wet: corners[last % 4], dry: corners[(last + 1) % 4] }
    }
  }

  next
}

// Where the edge crosses, pushed about a little so that it doesn't follow the printed lines.
fn Wetness.point(self, crossing: Crossing, shore: F64) -> (F64, F64) {
  (wet, dry) = (crossing.wet, crossing.dry)
  share = (@levels[wet] - shore) / (@levels[wet] - @levels[dry]) * spacing
  x = position(wet % @columns) + share * F64(dry % @columns - wet % @columns)
  y = position(wet / @columns) + share * F64(dry / @columns - wet / @columns)
  (x + ripple(y, x), y + ripple(x, y))
}

fn ripple(along: F64, across: F64) -> F64 {
  2.6 * (along * 0.061 + across * 0.043).sin() + 1.1 * (along * 0.17 - across * 0.09).sin()
}

// Lists the points round each pool and each dry island. A lower `shore` gives a wider puddle.
pub fn outlines(spots: [Rect], width: F64, height: F64, shore: F64) -> List<List<(F64, F64)>> {
  wetness = Wetness.of(spots, width, height)
  var next = wetness.crossings(shore), loops = List<List<(F64, F64)>>()
  for start in next.keys() {
    var points = List<(F64, F64)>(), crossing = start
    while next.swap_remove(crossing) is some(following) {
      points.push(wetness.point(crossing, shore))
      crossing = following
    }

    if not points.is_empty() { loops.push(points) }
  }

  loops
}

// Draws a smooth curve through the midpoints of each outline's sides.
pub fn path_of(loops: [List<(F64, F64)>]) -> Text {
  var path = ""
  for points in loops {
    for i in 0..=points.size {
      ((x, y), (next_x, next_y)) = (points[i % points.size], points[(i + 1) % points.size])
      middle = "{((x + next_x) / 2.0).to_fixed(1)} {((y + next_y) / 2.0).to_fixed(1)}"
      path.add(if i == 0 { "M{middle}" } else { "Q{x.to_fixed(1)} {y.to_fixed(1)} {middle}" })
    }

    path.add("Z")
  }

  path
}
