// What pencil marks rule out, and the ways to pencil in many at once. `reading` is always the sheet
// with the player's ink on it.
import ./bowling { Frame, Game }
import ./knowledge { Knowledge }
import ./marks { Mark, allows, mark_of }
import ./notes { Notes, all_marks, as_scored, can_hold, in_order, narrowed, reads_as }
import ./options { Options }
import ./sheet { Box, Place, Sheet, boxes_in }

// Whether no box's pencil marks leave out its roll in these games.
pub spec fn leaves_room_for(notes: Notes, reading: Sheet, team: [Game]) -> Bool {
  every box: Box {
    if reading.has(box) {
      frame = team[box.bowler].frames[box.frame]
      notes.keeps(mark_of(frame, box.frame, box.ball), box, reading)
    }
  }
}

// What the ink and the pencil marks say together, before any sum is done.
pub fn with_pencil(inked: Knowledge, notes: Notes) -> Knowledge {
  proved require every team: List<Game> {
    if inked.sheet.fits(team) { leaves_room_for(notes, inked.sheet, team) }
  }

  claim result.sheet == inked.sheet

  var known = copy inked
  for box in inked.sheet.boxes() { known.heed(box, notes.candidates(box, inked.sheet)) }
  known
}

// Whether some box now allows a roll that its pencil marks ruled out `before`.
pub fn allows_more(now: Notes, before: Notes, reading: Sheet) -> Bool {
  // If not, no way to bowl a frame has come back, so whatever followed from the marks still does.
  claim every box: Box {
    every frame: Frame {
      if not result and reading.has(box) and fits_all(frame, box.place(), now, reading) {
        fits_all(frame, box.place(), before, reading)
      }
    }
  }

  // It never does from penciling a blank box, or from taking out some of a box's marks.
  claim if now.trims(before) { not result }

  reading.boxes().any(box => {
    (marks, had) = (now.candidates(box, reading), before.candidates(box, reading))
    all_marks.any(typed => {
      roll = as_scored(typed, box, reading)
      can_hold(box, typed) and allows(marks, roll) and not allows(had, roll)
    })
  })
}

// The rolls that a box has in any of these options.
fn possible_marks(options: Options, box: Box) -> List<Mark> {
  claim every mark: Mark {
    result.has(mark)
      == (mark.is_roll()
        and any frame in options.frames[box.frame] { mark_of(frame, box.frame, box.ball) == mark })
  }

  in_order(options.frames[box.frame].map(frame => mark_of(frame, box.frame, box.ball)))
}

// Brings one box's pencil marks down to what these options leave.
fn narrow_to(edit notes: Notes, box: Box, options: Options, reading: Sheet) {
  require box.bowler < reading.lines.size
  claim notes.trims(old notes)
  claim every other: Box { other == box or notes.at(other) == (old notes).at(other) }
  claim notes.at(box).pencil
    == narrowed((old notes).at(box).pencil, possible_marks(options, box), box, reading)

  claim every team: List<Game> {
    if reading.fits(team)
        and options.allow(team[box.bowler])
        and leaves_room_for(old notes, reading, team) {
      leaves_room_for(notes, reading, team)
    }
  }

  notes.narrow_pencil(box, possible_marks(options, box), reading)
}

// Whether a frame is legal, and would be written with these dry marks and ink.
spec fn fits_ink(frame: Frame, place: Place, reading: Sheet) -> Bool {
  frame.is_legal(place.frame)
    and reading.lines[place.bowler].cells[place.frame].matches(frame, place.frame)
}

// Whether the pencil marks in each of its boxes leave room for it too.
spec fn fits_all(frame: Frame, place: Place, notes: Notes, reading: Sheet) -> Bool {
  fits_ink(frame, place, reading) and every box in boxes_in(place) {
    notes.keeps(mark_of(frame, place.frame, box.ball), box, reading)
  }
}

// Whether some way to bowl this box's frame fits all of its marks, and has this roll here.
spec fn could_go(mark: Mark, box: Box, notes: Notes, reading: Sheet) -> Bool {
  mark != :unused and any frame: Frame {
    fits_all(frame, box.place(), notes, reading) and mark_of(frame, box.frame, box.ball) == mark
  }
}

// Those of these ways to bowl a frame that none of its boxes' pencil marks rule out.
fn left_by_pencil(frames: [Frame], place: Place, notes: Notes, reading: Sheet) -> List<Frame> {
  require place.bowler < reading.lines.size
  claim every frame: Frame {
    result.has(frame)
      == (frames.has(frame) and every box in boxes_in(place) {
        notes.keeps(mark_of(frame, place.frame, box.ball), box, reading)
      })
  }

  boxes = boxes_in(place)
  frames.filter(
    frame => boxes.all(
      box => allows(notes.candidates(box, reading), mark_of(frame, place.frame, box.ball))
    )
  )
}

pub type FillOutcome = filled | cannot_be_bowled | pencil_does_not_fit

// Pencils in what a frame's dry marks, ink and pencil marks allow together.
pub fn fill_in(edit notes: Notes, place: Place, reading: Sheet) -> FillOutcome {
  require place.bowler < reading.lines.size
  claim (result != :cannot_be_bowled) == any frame: Frame { fits_ink(frame, place, reading) }
  claim (result == :filled) == any frame: Frame { fits_all(frame, place, old notes, reading) }
  claim result == :filled or identical(notes, old notes)
  claim notes.trims(old notes)
  claim every box: Box { box.place() == place or notes.at(box) == (old notes).at(box) }

  // A box with nothing in it gets just the marks that could legally go there.
  claim every box in boxes_in(place) {
    if reading.mark(box) is none and (old notes).at(box).pencil.is_empty() {
      every mark: Mark {
        notes.at(box).pencil.has(mark) == could_go(mark, box, old notes, reading)
      }
    }
  }

  // A box with pencil marks keeps just those that could, or all of them if none could.
  claim every box in boxes_in(place) {
    had = (old notes).at(box).pencil
    if reading.mark(box) is none and any typed in had {
      could_go(reads_as(typed, box, reading), box, old notes, reading)
    } {
      every typed in had {
        notes.at(box).pencil.has(typed)
          == could_go(reads_as(typed, box, reading), box, old notes, reading)
      }
    } else if reading.mark(box) is not none or not had.is_empty() {
      notes.at(box).pencil == had
    }
  }

  // Right ink and pencil marks are never refused, and no true roll is left out.
  claim every team: List<Game> {
    if reading.fits(team) and leaves_room_for(old notes, reading, team) {
      result == :filled and leaves_room_for(notes, reading, team)
    }
  }

  var options = Options.of(reading.lines[place.bowler])
  if options.frames[place.frame].is_empty() { return :cannot_be_bowled }

  // Whole frames are ruled out before any box changes, so one pass works in both directions.
  options.frames[place.frame] = left_by_pencil(options.frames[place.frame], place, notes, reading)
  if options.frames[place.frame].is_empty() { return :pencil_does_not_fit }
  prove every box in boxes_in(place) {
    every mark: Mark {
      possible_marks(options, box).has(mark) == could_go(mark, box, notes, reading)
    }
  }

  for done, box in boxes_in(place) {
    invariant every other in boxes_in(place) {
      if other.ball >= done {
        notes.at(other) == (old notes).at(other)
      } else {
        notes.at(other).pencil
          == narrowed((old notes).at(other).pencil, possible_marks(options, other), other, reading)
      }
    }

    narrow_to(edit notes, box, options, reading)
  }

  :filled
}

// Pencils in what's left in each of a frame's boxes that has been narrowed since the `start`.
pub fn pencil_narrowed(edit notes: Notes, place: Place, start: Knowledge, now: Knowledge) {
  claim notes.trims(old notes)
  claim every box: Box { box.place() == place or notes.at(box) == (old notes).at(box) }

  claim every team: List<Game> {
    if now.sheet.fits(team) and leaves_room_for(old notes, now.sheet, team) {
      leaves_room_for(notes, now.sheet, team)
    }
  }

  for box in boxes_in(place) {
    if possible_marks(now.lines[place.bowler], box)
        != possible_marks(start.lines[place.bowler], box) {
      narrow_to(edit notes, box, now.lines[place.bowler], now.sheet)
    }
  }
}
