// A soggy sheet, together with the games that were on it.
import ./audit { Audit, are_true_totals }
import ./bowling { Game }
import ./knowledge { Knowledge }
import ./marks { Mark, mark_of }
import ./notes { Notes }
import ./sheet { Box, Sheet, Spot }

pub type Puzzle { pub readonly team: List<Game>, pub readonly sheet: Sheet }
  // Every mark, total and count on the sheet is right.
  claim @sheet.fits(@team)
  // No other legal games fit it, down to how each frame's pins split between its rolls.
  claim every other: List<Game> {
    if @sheet.fits(other) { other == @team }
  }

// Starts with a sheet that's still dry.
pub fn Puzzle.new(team: [Game]) -> Puzzle {
  claim result.team == team

  Puzzle { team: team.list(), sheet: Sheet.of(team) }
}

// Erases the spots only if the whole sheet can still be worked out, by sums that can each be made
// in at most `most_ways` ways.
pub fn Puzzle.erase(edit self, spots: [Spot], most_ways: Int) -> ignorable Bool {
  claim @team == old @team
  claim result or @sheet == old @sheet

  var wetter = copy @sheet
  for spot in spots { wetter.erase(spot) }

  var knowledge = Knowledge(wetter)
  knowledge.learn_all(most_ways)
  if not knowledge.is_complete() { return false }
  @sheet = wetter
  true
}

// What was written in a box before the spill.
pub fn Puzzle.answer(self, box: Box) -> Mark {
  mark_of(@team[box.bowler].frames[box.frame], box.frame, box.ball)
}

// Whether a ball was rolled for this box, and its mark was washed away.
pub spec fn Puzzle.needs(self, box: Box) -> Bool {
  @sheet.has(box) and @sheet.mark(box) is none and @answer(box) != :unused
}

// Whether all the ink in the wet boxes is what was written there before the spill.
pub spec fn Puzzle.agrees_with(self, notes: Notes) -> Bool {
  every box: Box {
    if @sheet.has(box) and @sheet.mark(box) is none and notes.at(box).ink is some(ink) {
      ink == @answer(box)
    }
  }
}

// While the ink is right, nothing is in red, and the totals that fill themselves in are true.
pub proof fn right_ink_gives_true_totals(puzzle: Puzzle, notes: Notes) {
  require puzzle.agrees_with(notes)

  spec audit = Audit.of(Knowledge(notes.laid_over(puzzle.sheet)))
  claim notes.laid_over(puzzle.sheet).fits(puzzle.team)
  claim audit.is_clean()
  claim every bowler, game in puzzle.team { are_true_totals(audit.lines[bowler].totals, game) }
}

pub fn Puzzle.is_solved_by(self, notes: Notes) -> Bool {
  // It's finished exactly when every box is filled, and the marks are those of the true games.
  spec inked = notes.laid_over(@sheet)
  claim result == (inked.is_full() and inked.fits(@team))

  // Nobody who fills it with legal games that fit the evidence is told that it isn't finished.
  claim every team: List<Game> {
    if inked.is_full() and inked.fits(team) { result }
  }

  // Writing each lost roll in its box always finishes it, whatever else has been written.
  claim if every box: Box {
    if @needs(box) { notes.at(box).ink == @answer(box) }
  } {
    result
  }

  // It isn't finished while a lost roll has no ink.
  claim every box: Box {
    if @needs(box) and notes.at(box).ink is none { not result }
  }

  reading = notes.laid_over(@sheet)
  @sheet.boxes().all(box => reading.mark(box) == @answer(box))
}
