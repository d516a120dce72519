// What the player has written on a sheet, and how it reads. Nothing here sees the answers.
// `reading` is always the sheet with the player's ink on it.
import json { Json }
import ./bowling { FrameIndex, frame_count, last_frame }
import ./marks { Mark, allows }
import ./sheet { Box, Cell, Line, Sheet }

pub data Note { ink: Mark? = none, pencil: List<Mark> = [] }
pub Note is Json

pub data Notes { boxes: Map<Box, Note> = Map() }
pub Notes is Json

// Every mark that can be written, in the order of the keypad.
pub const all_marks: List<Mark> = List.filled_by(10, pins => Mark.pins(pins)) + [:spare, :strike]

// Gives each of these marks once, in the order of the keypad.
pub fn in_order(marks: [Mark]) -> List<Mark> {
  claim every mark: Mark { result.has(mark) == (marks.has(mark) and mark.is_roll()) }

  all_marks.filter(mark => marks.has(mark))
}

// No frame starts with a spare, and only the last has a strike past its first box.
pub fn can_hold(box: Box, mark: Mark) -> Bool {
  match mark {
    :pins(_) => true
    :spare => box.ball > 0
    :strike => box.ball == 0 or box.frame == last_frame
    :unused => false
  }
}

pub fn Notes.at(self, box: Box) -> Note { @boxes.get(box) else Note {} }

// The pencil marks stay under the ink, and show again if it's rubbed out.
pub fn Notes.write(edit self, box: Box, mark: Mark) {
  claim @at(box) == Note { ..(old self).at(box), ink: mark }
  claim every other: Box { other == box or @at(other) == (old self).at(other) }

  @boxes.get_or_insert(box, Note {}).ink = mark
}

// Pencils a candidate in, or takes out all that read as it does. Ink in the box turns back into
// doubt.
pub fn Notes.toggle_pencil(edit self, box: Box, mark: Mark, reading: Sheet) {
  claim @at(box).ink is none
  claim every other: Box { other == box or @at(other) == (old self).at(other) }

  note = @at(box)
  unlike =
    note.pencil.filter(other => as_scored(other, box, reading) != as_scored(mark, box, reading))
  is_wanted = note.ink is not none or unlike.size == note.pencil.size
  pencil = if is_wanted { in_order(note.pencil + [mark]) } else { unlike }
  @boxes[box] = Note { pencil }
}

// Whether this has the ink that there was `before`, and some of each box's pencil marks but no
// more.
pub spec fn Notes.trims(self, before: Notes) -> Bool {
  every box: Box {
    (now, had) = (@at(box).pencil, before.at(box).pencil)
    @at(box).ink == before.at(box).ink
      and (had.is_empty() or (not now.is_empty() and every mark in now { had.has(mark) }))
  }
}

// Whether the pencil leaves a mark possible in a box. It only speaks for an empty box that it has
// been used in, and only if a ball was rolled there.
pub spec fn Notes.keeps(self, mark: Mark, box: Box, reading: Sheet) -> Bool {
  pencil = @at(box).pencil
  reading.mark(box) is not none
    or pencil.is_empty()
    or mark == :unused
    or any typed in pencil { as_scored_by_the_book(typed, box, reading) == mark }
}

// The pencil marks that count in a box, as they read. Two of them may read as a spare.
pub fn Notes.candidates(self, box: Box, reading: Sheet) -> List<Mark> {
  claim every mark: Mark { allows(result, mark) == @keeps(mark, box, reading) }

  if reading.mark(box) is not none { return [] }
  @at(box).pencil.map(mark => as_scored(mark, box, reading))
}

// Rubs out the ink, or the pencil marks if there's no ink.
pub fn Notes.rub_out(edit self, box: Box) {
  claim @at(box).ink is none
  claim every other: Box { other == box or @at(other) == (old self).at(other) }

  note = @at(box)
  if note.ink is none or note.pencil.is_empty() {
    _ = @boxes.swap_remove(box)
  } else {
    @boxes[box] = Note { pencil: note.pencil }
  }
}

// The sheet as it reads with the player's ink on it.
pub fn Notes.laid_over(self, sheet: Sheet) -> Sheet {
  // Nothing that the player writes can change the evidence.
  claim result.counts == sheet.counts and result.lines.size == sheet.lines.size
  claim every bowler, line in sheet.lines {
    every at, cell in line.cells { result.lines[bowler].cells[at].keeps(cell) }
  }

  lines = List.filled_by(sheet.lines.size, bowler => Line {
    cells: List.filled_by(
      frame_count,
      at => @laid_over_cell(sheet.lines[bowler].cells[at], bowler, at),
    ),
  })

  Sheet { lines, counts: sheet.counts }
}

// The checks and the finish go by this reading, so neither heeds a pencil mark.
pub proof fn pencil_is_ignored(one: Notes, other: Notes, sheet: Sheet) {
  require every box: Box { one.at(box).ink == other.at(box).ink }
  claim one.laid_over(sheet) == other.laid_over(sheet)
}

// A box that the rolls before it leave unused reads as that, whatever ink is in it.
fn Notes.laid_over_cell(self, cell: Cell, bowler: Size, frame: FrameIndex) -> Cell {
  claim result.keeps(cell)

  first = cell.marks[0] else @ink(Box { bowler, frame, ball: 0 }, none)
  is_over = first == Mark.strike and frame < last_frame
  second = cell.marks[1]
    else if is_over { :unused } else { @ink(Box { bowler, frame, ball: 1 }, first) }
  is_done = frame < last_frame or (first is some(:pins(_)) and second is some(:pins(_)))
  third = cell.marks[2]
    else if is_done { :unused } else { @ink(Box { bowler, frame, ball: 2 }, second) }
  Cell { marks: [first, second, third], total: cell.total }
}

fn Notes.ink(self, box: Box, before: Mark?) -> Mark? {
  scored_after(before, try @boxes.get(box)?.ink)
}

// The rule for a number that's typed: it's a spare while it clears the pins that a dry or inked
// roll before it left. The claims go by this, and the code by `as_scored`.
pub spec fn as_scored_by_the_book(typed: Mark, box: Box, reading: Sheet) -> Mark {
  before = reading.lines[box.bowler].cells[box.frame].marks.get(box.ball - 1) else return typed
  if before is some(:pins(fallen)) and typed is :pins(pins) and fallen + pins == 10 {
    :spare
  } else {
    typed
  }
}

// How a scorer would write a mark that's typed in this box.
pub fn as_scored(typed: Mark, box: Box, reading: Sheet) -> Mark {
  if box.ball == 0 {
    typed
  } else {
    scored_after(reading.mark(Box { ..box, ball: box.ball - 1 }), typed)
  }
}

// The same, given the mark in the box before. Ink and pencil marks both go through this.
fn scored_after(before: Mark?, typed: Mark) -> Mark {
  match (before, typed) {
    (some(:pins(fallen)), :pins(pins)) if fallen == 10 - pins => :spare
    else => typed
  }
}

// Whether a number in a box's ink or pencil marks could be meant for a spare, which it can't read
// as until the roll before it is written. This must go by the marks alone, or a hint's advice on
// spares would give the answer away.
pub fn might_be_spare(notes: Notes, reading: Sheet, box: Box) -> Bool {
  marks = reading.lines[box.bowler].cells[box.frame].marks
  if box.ball == 0 or marks[box.ball - 1] is not none { return false }

  // A third roll only makes a spare after a strike.
  if marks[0] is some(:pins(_)) { return false }
  written = if marks[box.ball] is some(ink) { [ink].list() } else { notes.candidates(box, reading) }
  written.any(mark => mark is :pins(1..=9)) and not written.has(:spare)
}
