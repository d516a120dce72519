// Finds wrong ink and pencil marks by looking at the answers, which nothing else in a hint does.
import ./marks { allows }
import ./notes { Notes }
import ./pencil { leaves_room_for }
import ./puzzle { Puzzle }
import ./sheet { Box }

// Whether a lost roll has wrong ink.
spec fn is_miswritten(puzzle: Puzzle, notes: Notes, box: Box) -> Bool {
  puzzle.needs(box) and notes.at(box).ink is some(ink) and not puzzle.is_true_roll(box, ink)
}

// Gives the first in reading order, since a wrong roll can change how the boxes after it read.
pub fn find_mistake(puzzle: Puzzle, notes: Notes) -> Box? {
  // There's a mistake exactly when some mark on the sheet isn't the true games'.
  spec reading = notes.laid_over(puzzle.sheet)
  claim (result is none) == reading.fits(puzzle.team)

  // Right ink is never called a mistake, and wrong ink is never passed over.
  claim if puzzle.agrees_with(notes) { result is none }
  claim every box: Box {
    if is_miswritten(puzzle, notes, box) { result is not none }
  }

  // The box that's blamed has the player's own wrong ink in it, so there's something to rub out.
  claim if result is some(box) {
    puzzle.sheet.has(box)
      and puzzle.sheet.mark(box) is none
      and notes.at(box).ink is some(ink)
      and ink != puzzle.answer(box)
      and reading.mark(box) != puzzle.answer(box)
  }

  reading = notes.laid_over(puzzle.sheet)
  try reading.boxes()
    .first_where(box => reading.mark(box) is some(mark) and mark != puzzle.answer(box))
}

// Gives the first box, in reading order, whose pencil marks leave out its true roll.
pub fn find_omission(puzzle: Puzzle, notes: Notes) -> Box? {
  spec reading = notes.laid_over(puzzle.sheet)
  claim (result is none) == leaves_room_for(notes, reading, puzzle.team)

  // A ball was rolled in the box that's blamed. Its pencil marks are in sight, and lack that roll.
  claim if result is some(box) {
    puzzle.needs(box)
      and reading.mark(box) is none
      and notes.at(box).ink is none
      and not notes.at(box).pencil.is_empty()
      and not notes.candidates(box, reading).has(puzzle.answer(box))
  }

  reading = notes.laid_over(puzzle.sheet)
  try reading.boxes()
    .first_where(box => not allows(notes.candidates(box, reading), puzzle.answer(box)))
}
