// Where everything goes on the paper, in the units of its drawing.
import ../rules/bowling { FrameIndex, last_frame }
import ../rules/marks { box_count }
import ../rules/sheet { Box }

pub data Rect { x: F64, y: F64, width: F64, height: F64 }

pub fn Rect.center_x(self) -> F64 { @x + @width / 2.0 }
pub fn Rect.center_y(self) -> F64 { @y + @height / 2.0 }
pub fn Rect.right(self) -> F64 { @x + @width }
pub fn Rect.bottom(self) -> F64 { @y + @height }

// The frames run across the paper, as on a real sheet, unless it `is_tall` to fit a phone.
pub data Layout { bowlers: Size, is_tall: Bool }

const title_height = 84.0
const heading_height = 30.0
const tape_gap = 12.0
const tape_size = 48.0

pub fn Layout.margin(self) -> F64 {
  if @is_tall { 10.0 } else { 24.0 }
}

fn Layout.total_height(self) -> F64 {
  if @is_tall { 36.0 } else { 44.0 }
}

pub fn Layout.width(self) -> F64 {
  if @is_tall { 512.0 } else { 1200.0 }
}

pub fn Layout.height(self) -> F64 { @count(last_frame).bottom() + 22.0 }

pub fn Layout.cell(self, bowler: Size, frame: FrameIndex) -> Rect {
  top = title_height + heading_height
  if @is_tall {
    width = 400.0 / F64(@bowlers)
    return Rect { x: 42.0 + F64(bowler) * width, y: top + F64(frame) * 84.0, width, height: 84.0 }
  }

  width = 50.0 * F64(box_count(frame))

  // A small team has room for taller boxes.
  height = 152.0 - 12.0 * F64(@bowlers)
  Rect { x: 126.0 + F64(frame) * 100.0, y: top + F64(bowler) * height, width, height }
}

pub fn Layout.box(self, box: Box) -> Rect {
  cell = @cell(box.bowler, box.frame)
  width = cell.width / F64(box_count(box.frame))
  Rect {
    x: cell.x + F64(box.ball) * width,
    y: cell.y,
    width,
    height: cell.height - @total_height(),
  }
}

pub fn Layout.total(self, bowler: Size, frame: FrameIndex) -> Rect {
  cell = @cell(bowler, frame)
  Rect { ..cell, y: cell.bottom() - @total_height(), height: @total_height() }
}

pub fn Layout.name(self, bowler: Size) -> Rect {
  cell = @cell(bowler, 0)
  if @is_tall { @above(cell) } else { @left_of(cell) }
}

pub fn Layout.frame_number(self, frame: FrameIndex) -> Rect {
  cell = @cell(0, frame)
  if @is_tall { @left_of(cell) } else { @above(cell) }
}

// A frame's place on the pin machine's tape.
pub fn Layout.count(self, frame: FrameIndex) -> Rect {
  cell = @cell(@bowlers - 1, frame)
  if @is_tall {
    return Rect { ..cell, x: cell.right() + tape_gap, width: tape_size }
  }

  Rect { ..cell, y: cell.bottom() + tape_gap, height: tape_size }
}

pub fn Layout.tape_label(self) -> Rect {
  if @is_tall { @above(@count(0)) } else { @left_of(@count(0)) }
}

fn Layout.above(self, rect: Rect) -> Rect {
  Rect { ..rect, y: rect.y - heading_height, height: heading_height }
}

fn Layout.left_of(self, rect: Rect) -> Rect {
  Rect { ..rect, x: @margin(), width: rect.x - @margin() }
}

// The smallest rectangle that holds both.
pub fn Rect.joined(self, other: Rect) -> Rect {
  (x, y) = (min(@x, other.x), min(@y, other.y))
  Rect { x, y, width: max(@right(), other.right()) - x, height: max(@bottom(), other.bottom()) - y }
}

// A number from -1 to 1 that looks random, but is always the same for a place and a `salt`.
pub fn Rect.wobble(self, salt: F64) -> F64 { (@x * 12.9898 + @y * 78.233 + salt * 37.719).sin() }

// One of `count` equal places in a rectangle, for a pencil mark.
pub fn Rect.slot(self, index: Int, count: Int) -> Rect {
  columns = if count <= 4 { min(count, 2) } else if count <= 9 { 3 } else { 4 }
  rows = count.ceil_div(columns)
  (width, height) = ((@width - 4.0) / F64(columns), (@height - 4.0) / F64(rows))
  Rect {
    x: @x + 2.0 + F64(index % columns) * width,
    y: @y + 2.0 + F64(index / columns) * height,
    width,
    height,
  }
}

pub table Direction | dx: F64 | dy: F64 {
  left              | -1.0    | 0.0
  right             | 1.0     | 0.0
  up                | 0.0     | -1.0
  down              | 0.0     | 1.0
}

// The box that an arrow key leads to, which is none at the edge of the sheet.
pub fn Layout.neighbor(self, from: Box, direction: Direction, boxes: [Box]) -> Box? {
  here = @box(from)
  ahead = boxes.filter(box => {
    there = @box(box)
    if direction.dy == 0.0 {
      there.y == here.y and (there.x - here.x) * direction.dx > 0.0
    } else {
      (there.y - here.y) * direction.dy > 0.0
    }
  })

  try ahead.min_by(box => {
    there = @box(box)
    ((there.y - here.y).abs(), (there.center_x() - here.center_x()).abs())
  })
}
