// What pencil marks rule out, and the ways to pencil in many at once. `reading` is always the sheet
// with the player's ink on it.
import ./bowling { FrameIndex, Game }
import ./knowledge { Knowledge }
import ./marks { Mark, allows, mark_of }
import ./notes { Notes, in_order }
import ./options { Options }
import ./sheet { Box, Sheet, boxes_in }

// Whether no box's pencil marks leave out its roll in these games.
pub spec fn leaves_room_for(notes: Notes, reading: Sheet, team: [Game]) -> Bool {
  every box: Box {
    if reading.has(box) {
      frame = team[box.bowler].frames[box.frame]
      allows(notes.candidates(box, reading), mark_of(frame, box.frame, box.ball))
    }
  }
}

// What the ink and the pencil marks say together, before any sum is done.
pub fn with_pencil(inked: Knowledge, notes: Notes) -> Knowledge {
  proved require every team: List<Game> {
    if inked.sheet.fits(team) { leaves_room_for(notes, inked.sheet, team) }
  }

  claim result.sheet == inked.sheet

  var known = copy inked
  for box in inked.sheet.boxes() { known.heed(box, notes.candidates(box, inked.sheet)) }
  known
}

// The rolls that a box has in any of these options.
fn possible_marks(options: Options, box: Box) -> List<Mark> {
  in_order(options.frames[box.frame].map(frame => mark_of(frame, box.frame, box.ball)))
}

// Pencils in what a frame's dry marks and ink allow. Returns false if they can't be bowled.
pub fn fill_in(edit notes: Notes, bowler: Size, at: FrameIndex, reading: Sheet) -> Bool {
  options = Options.of(reading.lines[bowler])
  if options.frames[at].is_empty() { return false }
  for box in boxes_in(bowler, at) {
    notes.narrow_pencil(box, possible_marks(options, box), reading)
  }

  true
}

// Pencils in what's left in each of a frame's boxes that has been narrowed since the `start`.
pub fn pencil_narrowed(
  edit notes: Notes,
  bowler: Size,
  at: FrameIndex,
  start: Knowledge,
  now: Knowledge,
) {
  for box in boxes_in(bowler, at) {
    possible = possible_marks(now.lines[bowler], box)
    if possible != possible_marks(start.lines[bowler], box) {
      notes.narrow_pencil(box, possible, now.sheet)
    }
  }
}
