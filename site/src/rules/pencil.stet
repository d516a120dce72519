// Which ways to bowl a frame the pencil marks rule out. notes.stet says how a box's marks read, and
// trimming.stet changes them. `reading` is always the sheet with the player's ink on it.
import ./bowling { Frame, Game }
import ./knowledge { Knowledge }
import ./marks { allows, mark_of }
import ./notes { Notes, all_marks, as_scored, can_hold }
import ./sheet { Box, Place, Sheet, boxes_in }

// Whether no box's pencil marks leave out its roll in these games.
pub spec fn leaves_room_for(notes: Notes, reading: Sheet, team: [Game]) -> Bool {
  every box: Box {
    if reading.has(box) {
      frame = team[box.bowler].frames[box.frame]
      notes.keeps(mark_of(frame, box.frame, box.ball), box, reading)
    }
  }
}

// What the ink and the pencil marks say together, before any sum is done.
pub fn with_pencil(from_ink: Knowledge, notes: Notes) -> Knowledge {
  proved require every team: List<Game> {
    if from_ink.sheet.fits(team) { leaves_room_for(notes, from_ink.sheet, team) }
  }

  claim result.sheet == from_ink.sheet

  var known = copy from_ink
  for box in from_ink.sheet.boxes() { known.heed(box, notes.candidates(box, from_ink.sheet)) }
  known
}

// Whether some box now allows a roll that its pencil marks ruled out `before`.
pub fn allows_more(now: Notes, before: Notes, reading: Sheet) -> Bool {
  // If not, no way to bowl a frame has come back, so whatever followed from the marks still does.
  claim every box: Box {
    every frame: Frame {
      if not result and reading.has(box) and fits_all(frame, box.place(), now, reading) {
        fits_all(frame, box.place(), before, reading)
      }
    }
  }

  // It never does from penciling a blank box, or from taking out some of a box's marks.
  claim if now.trims(before) { not result }

  reading.boxes().any(box => {
    (marks, had) = (now.candidates(box, reading), before.candidates(box, reading))
    all_marks.any(typed => {
      roll = as_scored(typed, box, reading)
      can_hold(box, typed) and allows(marks, roll) and not allows(had, roll)
    })
  })
}

// Whether a frame is legal, and would be written with these dry marks and ink.
pub spec fn fits_ink(frame: Frame, place: Place, reading: Sheet) -> Bool {
  frame.is_legal(place.frame)
    and reading.lines[place.bowler].cells[place.frame].matches(frame, place.frame)
}

// Whether the pencil marks in each of its boxes leave room for it too.
pub spec fn fits_all(frame: Frame, place: Place, notes: Notes, reading: Sheet) -> Bool {
  fits_ink(frame, place, reading) and every box in boxes_in(place) {
    notes.keeps(mark_of(frame, place.frame, box.ball), box, reading)
  }
}

// Those of these ways to bowl a frame that none of its boxes' pencil marks rule out.
pub fn left_by_pencil(frames: [Frame], place: Place, notes: Notes, reading: Sheet) -> List<Frame> {
  require place.bowler < reading.lines.size
  claim every frame: Frame {
    result.has(frame)
      == (frames.has(frame) and every box in boxes_in(place) {
        notes.keeps(mark_of(frame, place.frame, box.ball), box, reading)
      })
  }

  boxes = boxes_in(place)
  frames.filter(
    frame => boxes.all(
      box => allows(notes.candidates(box, reading), mark_of(frame, place.frame, box.ball))
    )
  )
}
