// Fill in and Pencil it in, which both trim each box of a frame to the rolls that are left for it.
// `reading` is always the sheet with the player's ink on it.
import ./bowling { Frame, Game }
import ./knowledge { Knowledge }
import ./marks { Mark, mark_of }
import ./notes { Note, Notes, as_scored, as_scored_by_the_book, in_order }
import ./options { Options }
import ./pencil { fits_all, fits_ink, leaves_room_for, left_by_pencil }
import ./sheet { Box, Place, Sheet, boxes_in }

// The rule for a trim: the pencil marks that a box is left with, given those that it `had`.
spec fn trimmed_by_the_book(had: [Mark], possible: [Mark], box: Box, reading: Sheet) -> [Mark] {
  if reading.mark(box) is not none { return had }
  if had.is_empty() { return possible }
  kept = had.filter(typed => possible.has(as_scored_by_the_book(typed, box, reading)))
  if kept.is_empty() { had } else { kept }
}

// Gives an empty box the possible marks, or if it has some, keeps just those that are possible. It
// never takes out the last one.
fn trim_to_marks(edit notes: Notes, box: Box, possible: [Mark], reading: Sheet) {
  require box.bowler < reading.lines.size
  claim notes.trims(old notes)
  claim every other: Box { other == box or notes.at(other) == (old notes).at(other) }
  claim notes.at(box).pencil
    == trimmed_by_the_book((old notes).at(box).pencil, possible, box, reading)
  claim every mark in possible {
    if as_scored_by_the_book(mark, box, reading) == mark and (old notes).keeps(mark, box, reading) {
      notes.keeps(mark, box, reading)
    }
  }

  if reading.mark(box) is not none { return }
  pencil = notes.at(box).pencil
  kept = if pencil.is_empty() {
    possible.list()
  } else {
    pencil.filter(mark => possible.has(as_scored(mark, box, reading)))
  }

  if not kept.is_empty() { notes.boxes.get_or_insert(box, Note {}).pencil = kept }
}

// The rolls that a box has in any of these options.
fn possible_marks(options: Options, box: Box) -> List<Mark> {
  claim every mark: Mark {
    result.has(mark)
      == (mark.is_roll()
        and any frame in options.frames[box.frame] { mark_of(frame, box.frame, box.ball) == mark })
  }

  in_order(options.frames[box.frame].map(frame => mark_of(frame, box.frame, box.ball)))
}

// Trims a box to the rolls that it has in these options.
fn trim_to_options(edit notes: Notes, box: Box, options: Options, reading: Sheet) {
  require box.bowler < reading.lines.size
  claim notes.trims(old notes)
  claim every other: Box { other == box or notes.at(other) == (old notes).at(other) }
  claim notes.at(box).pencil
    == trimmed_by_the_book((old notes).at(box).pencil, possible_marks(options, box), box, reading)

  claim every team: List<Game> {
    if reading.fits(team)
        and options.allow(team[box.bowler])
        and leaves_room_for(old notes, reading, team) {
      leaves_room_for(notes, reading, team)
    }
  }

  trim_to_marks(edit notes, box, possible_marks(options, box), reading)
}

// Whether some way to bowl this box's frame fits all of its marks, and has this roll here.
spec fn could_go(mark: Mark, box: Box, notes: Notes, reading: Sheet) -> Bool {
  mark != :unused and any frame: Frame {
    fits_all(frame, box.place(), notes, reading) and mark_of(frame, box.frame, box.ball) == mark
  }
}

pub type FillOutcome = filled | cannot_be_bowled | pencil_does_not_fit

// Fill in: pencils what a frame's dry marks, ink and pencil marks allow together.
pub fn fill_in(edit notes: Notes, place: Place, reading: Sheet) -> FillOutcome {
  require place.bowler < reading.lines.size
  claim (result != :cannot_be_bowled) == any frame: Frame { fits_ink(frame, place, reading) }
  claim (result == :filled) == any frame: Frame { fits_all(frame, place, old notes, reading) }
  claim result == :filled or identical(notes, old notes)
  claim notes.trims(old notes)
  claim every box: Box { box.place() == place or notes.at(box) == (old notes).at(box) }

  // A box with nothing in it gets just the marks that could legally go there.
  claim every box in boxes_in(place) {
    if reading.mark(box) is none and (old notes).at(box).pencil.is_empty() {
      every mark: Mark {
        notes.at(box).pencil.has(mark) == could_go(mark, box, old notes, reading)
      }
    }
  }

  // A box with pencil marks keeps just those that could, or all of them if none could.
  claim every box in boxes_in(place) {
    had = (old notes).at(box).pencil
    if reading.mark(box) is none and any typed in had {
      could_go(as_scored_by_the_book(typed, box, reading), box, old notes, reading)
    } {
      every typed in had {
        notes.at(box).pencil.has(typed)
          == could_go(as_scored_by_the_book(typed, box, reading), box, old notes, reading)
      }
    } else if reading.mark(box) is not none or not had.is_empty() {
      notes.at(box).pencil == had
    }
  }

  // Right ink and pencil marks are never refused, and no true roll is left out.
  claim every team: List<Game> {
    if reading.fits(team) and leaves_room_for(old notes, reading, team) {
      result == :filled and leaves_room_for(notes, reading, team)
    }
  }

  var options = Options.of(reading.lines[place.bowler])
  if options.frames[place.frame].is_empty() { return :cannot_be_bowled }

  // Whole frames are ruled out before any box changes, so one pass works in both directions.
  options.frames[place.frame] = left_by_pencil(options.frames[place.frame], place, notes, reading)
  if options.frames[place.frame].is_empty() { return :pencil_does_not_fit }
  prove every box in boxes_in(place) {
    every mark: Mark {
      possible_marks(options, box).has(mark) == could_go(mark, box, notes, reading)
    }
  }

  for done, box in boxes_in(place) {
    invariant every other in boxes_in(place) {
      if other.ball >= done {
        notes.at(other) == (old notes).at(other)
      } else {
        notes.at(other).pencil == trimmed_by_the_book(
          (old notes).at(other).pencil,
          possible_marks(options, other),
          other,
          reading,
        )
      }
    }

    trim_to_options(edit notes, box, options, reading)
  }

  :filled
}

// Pencil it in, for one frame: trims each box that has fewer rolls left `now` than at the `start`.
pub fn pencil_in_frame(edit notes: Notes, place: Place, start: Knowledge, now: Knowledge) {
  claim notes.trims(old notes)
  claim every box: Box { box.place() == place or notes.at(box) == (old notes).at(box) }

  claim every team: List<Game> {
    if now.sheet.fits(team) and leaves_room_for(old notes, now.sheet, team) {
      leaves_room_for(notes, now.sheet, team)
    }
  }

  for box in boxes_in(place) {
    if possible_marks(now.lines[place.bowler], box)
        != possible_marks(start.lines[place.bowler], box) {
      trim_to_options(edit notes, box, now.lines[place.bowler], now.sheet)
    }
  }
}
