// Lets a test write a game as a scorer would.
import ./bowling { Game, legal_frames }
import ./marks { Mark, written }
import ./notes { Notes }
import ./puzzle { Puzzle }
import ./sheet { Cell, Line }

// Reads ten frames, such as "X 7/ 9- …".
pub fn game(text: Str) -> Game {
  words = text.replace("-", "–").split(' ').list().map(word => "{word}")
  var frames = List<bowling.Frame>()
  for at, word in words {
    frame = legal_frames(at).first_where(frame => written(frame, at) == word)
    frames.push(frame else panic("{word} isn't a frame"))
  }

  Game.of(frames) else panic("a game has ten frames")
}

// Reads the start of a soggy line, such as "?/=17 7? ??=40". The frames after those are all erased.
pub fn line(text: Str) -> Line {
  var cells = List.filled(10, Cell { marks: [none, none, none], total: none })
  for at, word in text.split(' ').list() {
    (symbols, total) = word.cut('=')
    for ball in 0..symbols.size { cells[at].marks[ball] = mark(symbols[ball]) }
    cells[at].total = total?.to_int()
  }

  Line { cells }
}

fn mark(symbol: u8) -> Mark? {
  match symbol {
    'X' => :strike
    '/' => :spare
    '-' => :pins(0)
    else => :pins(Int(try symbol.to_digit(10)))
  }
}

// Writes a line as `line` reads it.
pub fn line_text(soggy: Line) -> Text {
  var words = List<Text>()
  for at, cell in soggy.cells {
    symbols = cell.marks[..marks.box_count(at)].map(mark => mark?.symbol() else "?").join("")
    words.push(if cell.total is some(total) { "{symbols}={total}" } else { symbols })
  }

  words.join(" ").replace("–", "-")
}

pub fn solved_notes(puzzle: Puzzle) -> Notes {
  var notes = Notes {}
  for box in puzzle.sheet.boxes() { notes.write(box, puzzle.answer(box)) }
  notes
}
