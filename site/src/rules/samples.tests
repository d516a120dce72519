// Lets a test write a game as a scorer would.
import random { Rng }
import ./bowling { Game, legal_frames }
import ./marks { Mark, written }
import ./notes { Note, Notes, all_marks, can_hold, in_order }
import ./puzzle { Puzzle }
import ./sheet { Cell, Line }

// Reads ten frames, such as "X 7/ 9- …".
pub fn game(text: Str) -> Game {
  words = text.replace("-", "–").split(' ').list().map(word => "{word}")
  var frames = List<bowling.Frame>()
  for at, word in words {
    frame = legal_frames(at).first_where(frame => written(frame, at) == word)
    frames.push(frame else panic("{word} isn't a frame"))
  }

  Game.of(frames) else panic("a game has ten frames")
}

// Reads the start of a soggy line, such as "?/=17 7? ??=40". The frames after those are all erased.
pub fn line(text: Str) -> Line {
  var cells = List.filled(10, Cell { marks: [none, none, none], total: none })
  for at, word in text.split(' ').list() {
    (symbols, total) = word.cut('=')
    for ball in 0..symbols.size { cells[at].marks[ball] = mark(symbols[ball]) }
    cells[at].total = total?.to_int()
  }

  Line { cells }
}

fn mark(symbol: u8) -> Mark? {
  match symbol {
    'X' => :strike
    '/' => :spare
    '-' => :pins(0)
    else => :pins(Int(try symbol.to_digit(10)))
  }
}

// Writes a line as `line` reads it.
pub fn line_text(soggy: Line) -> Text {
  var words = List<Text>()
  for at, cell in soggy.cells {
    symbols = cell.marks[..marks.box_count(at)].map(mark => mark?.symbol() else "?").join("")
    words.push(if cell.total is some(total) { "{symbols}={total}" } else { symbols })
  }

  words.join(" ").replace("–", "-")
}

pub fn solved_notes(puzzle: Puzzle) -> Notes {
  var notes = Notes {}
  for box in puzzle.sheet.boxes() { notes.write(box, puzzle.answer(box)) }
  notes
}

// Inks every lost roll rightly, but for those of one frame.
pub fn all_but(puzzle: Puzzle, bowler: Int, frame: Int) -> Notes {
  var notes = Notes {}
  for box in puzzle.sheet.boxes() {
    is_lost = puzzle.sheet.mark(box) is none and puzzle.answer(box) != :unused
    if is_lost and (box.bowler, box.frame) != (bowler, frame) {
      notes.write(box, puzzle.answer(box))
    }
  }

  notes
}

// Pencils some of the empty boxes at random, but never leaves out a true roll.
pub fn pencil_rightly(edit notes: Notes, puzzle: Puzzle, edit rng: Rng) {
  reading = (copy notes).laid_over(puzzle.sheet)
  (share_of_boxes, share_of_marks) = (rng.float(), rng.float())
  for box in reading.boxes() {
    if reading.mark(box) is not none or not rng.chance(share_of_boxes) { continue }
    var marks = List<Mark>()
    for mark in all_marks {
      if can_hold(box, mark) and rng.chance(share_of_marks) { marks.push(mark) }
    }

    // A box that would have just its true roll gets a decoy, so that there are sums left to do.
    if puzzle.answer(box) != :unused { marks.push(puzzle.answer(box)) }
    if marks.size == 1 { marks.push(:pins(rng.below(10))) }
    notes.boxes[box] = Note { pencil: in_order(marks) }
  }
}
