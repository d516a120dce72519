// What pencil marks rule out, and the ways to pencil in many at once. `reading` is always the sheet
// with the player's ink on it.
import ./bowling { FrameIndex }
import ./marks { Mark, mark_of }
import ./notes { Notes, in_order }
import ./options { Options }
import ./sheet { Box, Sheet, boxes_in }

// Whether a box's pencil marks leave room for what was written there. They say nothing of whether a
// ball was rolled.
pub fn allows(candidates: [Mark], mark: Mark) -> Bool {
  candidates.is_empty() or mark == :unused or candidates.has(mark)
}

// The rolls that a box has in any of these options.
fn possible_marks(options: Options, box: Box) -> List<Mark> {
  in_order(options.frames[box.frame].map(frame => mark_of(frame, box.frame, box.ball)))
}

// Pencils in what a frame's dry marks and ink allow. Returns false if they can't be bowled.
pub fn fill_in(edit notes: Notes, bowler: Size, at: FrameIndex, reading: Sheet) -> Bool {
  options = Options.of(reading.lines[bowler])
  if options.frames[at].is_empty() { return false }
  for box in boxes_in(bowler, at) {
    notes.narrow_pencil(box, possible_marks(options, box), reading)
  }

  true
}
