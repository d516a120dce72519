// What the player has written on a sheet.
import json { Json }
import ./bowling { FrameIndex, frame_count, last_frame }
import ./marks { Mark, allows }
import ./sheet { Box, Cell, Line, Sheet }

pub data Note { ink: Mark? = none, pencil: List<Mark> = [] }
pub Note is Json

pub data Notes { boxes: Map<Box, Note> = Map() }
pub Notes is Json

// Every mark that can be written, in the order of the keypad.
pub const all_marks: List<Mark> = List.filled_by(10, pins => Mark.pins(pins)) + [:spare, :strike]

// Gives each of these marks once, in the order of the keypad.
pub fn in_order(marks: [Mark]) -> List<Mark> {
  claim every mark: Mark { result.has(mark) == (marks.has(mark) and mark.is_roll()) }

  all_marks.filter(mark => marks.has(mark))
}

// No frame starts with a spare, and only the last has a strike past its first box.
pub fn can_hold(box: Box, mark: Mark) -> Bool {
  match mark {
    :pins(_) => true
    :spare => box.ball > 0
    :strike => box.ball == 0 or box.frame == last_frame
    :unused => false
  }
}

pub fn Notes.at(self, box: Box) -> Note { @boxes.get(box) else Note {} }

// The pencil marks stay under the ink, and show again if it's rubbed out.
pub fn Notes.write(edit self, box: Box, mark: Mark) {
  claim @at(box) == Note { ..(old self).at(box), ink: mark }
  claim every other: Box { other == box or @at(other) == (old self).at(other) }

  @boxes.get_or_insert(box, Note {}).ink = mark
}

// Pencils a candidate in, or takes out all that read as it does. Ink in the box turns back into
// doubt. `reading` is the sheet with the player's ink on it.
pub fn Notes.toggle_pencil(edit self, box: Box, mark: Mark, reading: Sheet) {
  claim @at(box).ink is none
  claim every other: Box { other == box or @at(other) == (old self).at(other) }

  note = @at(box)
  unlike =
    note.pencil.filter(other => as_scored(other, box, reading) != as_scored(mark, box, reading))
  is_wanted = note.ink is not none or unlike.size == note.pencil.size
  pencil = if is_wanted { in_order(note.pencil + [mark]) } else { unlike }
  @boxes[box] = Note { pencil }
}

// Whether this has the ink that there was `before`, and some of each box's pencil marks but no
// more.
pub spec fn Notes.trims(self, before: Notes) -> Bool {
  every box: Box {
    (now, had) = (@at(box).pencil, before.at(box).pencil)
    @at(box).ink == before.at(box).ink
      and (had.is_empty() or (not now.is_empty() and every mark in now { had.has(mark) }))
  }
}

// A box's pencil marks, once they're brought down to those that are possible.
pub spec fn narrowed(had: [Mark], possible: [Mark], box: Box, reading: Sheet) -> [Mark] {
  if reading.mark(box) is not none { return had }
  if had.is_empty() { return possible }
  kept = had.filter(typed => possible.has(reads_as(typed, box, reading)))
  if kept.is_empty() { had } else { kept }
}

// Gives an empty box the possible marks, or if it has some, keeps just those that are possible. It
// never takes out the last one.
pub fn Notes.narrow_pencil(edit self, box: Box, possible: [Mark], reading: Sheet) {
  require box.bowler < reading.lines.size
  claim @trims(old self)
  claim every other: Box { other == box or @at(other) == (old self).at(other) }
  claim @at(box).pencil == narrowed((old self).at(box).pencil, possible, box, reading)
  claim every mark in possible {
    if reads_as(mark, box, reading) == mark and (old self).keeps(mark, box, reading) {
      @keeps(mark, box, reading)
    }
  }

  if reading.mark(box) is not none { return }
  pencil = @at(box).pencil
  kept = if pencil.is_empty() {
    possible.list()
  } else {
    pencil.filter(mark => possible.has(as_scored(mark, box, reading)))
  }

  if not kept.is_empty() { @boxes.get_or_insert(box, Note {}).pencil = kept }
}

// A penciled number is a spare while it clears the pins that a dry or inked roll before it left.
pub spec fn reads_as(typed: Mark, box: Box, reading: Sheet) -> Mark {
  before = reading.lines[box.bowler].cells[box.frame].marks.get(box.ball - 1) else return typed
  if before is some(:pins(fallen)) and typed is :pins(pins) and fallen + pins == 10 {
    :spare
  } else {
    typed
  }
}

// Whether the pencil leaves a mark possible in a box. It only speaks for an empty box that it has
// been used in, and only if a ball was rolled there.
pub spec fn Notes.keeps(self, mark: Mark, box: Box, reading: Sheet) -> Bool {
  pencil = @at(box).pencil
  reading.mark(box) is not none
    or pencil.is_empty()
    or mark == :unused
    or any typed in pencil { reads_as(typed, box, reading) == mark }
}

// The pencil marks that count in a box, as they read. Two of them may read as a spare.
pub fn Notes.candidates(self, box: Box, reading: Sheet) -> List<Mark> {
  claim every mark: Mark { allows(result, mark) == @keeps(mark, box, reading) }

  if reading.mark(box) is not none { return [] }
  @at(box).pencil.map(mark => as_scored(mark, box, reading))
}

// Rubs out the ink, or the pencil marks if there's no ink.
pub fn Notes.rub_out(edit self, box: Box) {
  claim @at(box).ink is none
  claim every other: Box { other == box or @at(other) == (old self).at(other) }

  note = @at(box)
  if note.ink is none or note.pencil.is_empty() {
    _ = @boxes.swap_remove(box)
  } else {
    @boxes[box] = Note { pencil: note.pencil }
  }
}

// The sheet as it reads with the player's ink on it.
pub fn Notes.laid_over(self, sheet: Sheet) -> Sheet {
  // Nothing that the player writes can change the evidence.
  claim result.counts == sheet.counts and result.lines.size == sheet.lines.size
  claim every bowler, line in sheet.lines {
    every at, cell in line.cells { result.lines[bowler].cells[at].keeps(cell) }
  }

  lines = List.filled_by(sheet.lines.size, bowler => Line {
    cells: List.filled_by(frame_count, at => @fill(sheet.lines[bowler].cells[at], bowler, at)),
  })

  Sheet { lines, counts: sheet.counts }
}

// The checks and the finish go by this reading, so neither heeds a pencil mark.
pub proof fn pencil_is_ignored(one: Notes, other: Notes, sheet: Sheet) {
  require every box: Box { one.at(box).ink == other.at(box).ink }
  claim one.laid_over(sheet) == other.laid_over(sheet)
}

// A box that the rolls before it leave unused reads as that, whatever ink is in it.
fn Notes.fill(self, cell: Cell, bowler: Size, frame: FrameIndex) -> Cell {
  claim result.keeps(cell)

  first = cell.marks[0] else @ink(Box { bowler, frame, ball: 0 }, none)
  is_over = first == Mark.strike and frame < last_frame
  second = cell.marks[1]
    else if is_over { :unused } else { @ink(Box { bowler, frame, ball: 1 }, first) }
  is_done = frame < last_frame or (first is some(:pins(_)) and second is some(:pins(_)))
  third = cell.marks[2]
    else if is_done { :unused } else { @ink(Box { bowler, frame, ball: 2 }, second) }
  Cell { marks: [first, second, third], total: cell.total }
}

fn Notes.ink(self, box: Box, before: Mark?) -> Mark? { following(before, try @boxes.get(box)?.ink) }

// A number that clears the pins left by the roll before is a spare, as a scorer would write it.
fn following(before: Mark?, mark: Mark) -> Mark {
  match (before, mark) {
    (some(:pins(fallen)), :pins(pins)) if fallen == 10 - pins => :spare
    else => mark
  }
}

pub fn as_scored(mark: Mark, box: Box, sheet: Sheet) -> Mark {
  if box.ball == 0 {
    mark
  } else {
    following(sheet.mark(Box { ..box, ball: box.ball - 1 }), mark)
  }
}
