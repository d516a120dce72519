// Games, lines and sheets for tests, written as a scorer would write them.
import ./bowling { FrameIndex, Game, legal_frames }
import ./marks { Mark, written }
import ./sheet { Box, Cell, Line, Sheet }

// The page writes a miss as a dash, and tests write it as a hyphen, which is also its key.
pub fn hyphenated(text: Str) -> Text { text.replace("–", "-") }

// Such as "-12/".
pub fn symbols(marks: [Mark]) -> Text { hyphenated(marks.map(mark => mark.symbol()).join("")) }

// A box on the first line.
pub fn box_at(frame: FrameIndex, ball: Int) -> Box { Box { bowler: 0, frame, ball } }

pub const corner = box_at(0, 0)

// Reads ten frames, such as "X 7/ 9- …".
pub fn game(text: Str) -> Game {
  var frames = List<bowling.Frame>()
  for at, word in text.split(' ').list() {
    frame = legal_frames(at).first_where(frame => hyphenated(written(frame, at)) == word)
    frames.push(frame else panic("{word} isn't a frame"))
  }

  Game.of(frames) else panic("a game has ten frames")
}

// Reads the start of a soggy line, such as "?/=17 7? ??=40". The frames after those are all erased.
pub fn line(text: Str) -> Line {
  var cells = List.filled(10, Cell { marks: [none, none, none], total: none })
  for at, word in text.split(' ').list() {
    (rolls, total) = word.cut('=')
    for ball in 0..rolls.size { cells[at].marks[ball] = mark(rolls[ball]) }
    cells[at].total = total?.to_int()
  }

  Line { cells }
}

fn mark(symbol: u8) -> Mark? {
  match symbol {
    'X' => :strike
    '/' => :spare
    '-' => :pins(0)
    else => :pins(Int(try symbol.to_digit(10)))
  }
}

// A sheet of these lines, on which the machine counted `count` pins in every frame.
pub fn sheet_of(lines: [Str], count: Int = 0) -> Sheet {
  Sheet { lines: lines.map(text => line(text)), counts: List.filled(10, count) }
}

// Writes a line as `line` reads it.
pub fn line_text(soggy: Line) -> Text {
  var words = List<Text>()
  for at, cell in soggy.cells {
    rolls = cell.marks[..marks.box_count(at)].map(mark => mark?.symbol() else "?").join("")
    words.push(if cell.total is some(total) { "{rolls}={total}" } else { rolls })
  }

  hyphenated(words.join(" "))
}
