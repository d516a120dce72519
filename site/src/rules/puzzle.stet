// A soggy sheet, together with the games that were on it.
import ./bowling { Game }
import ./knowledge { Knowledge }
import ./marks { Mark, mark_of }
import ./sheet { Box, Sheet, Spot }

pub type Puzzle { pub readonly team: List<Game>, pub readonly sheet: Sheet }
  // Every mark, total and count on the sheet is right.
  claim @sheet.fits(@team)
  // No other legal games fit it, down to how each frame's pins split between its rolls.
  claim every other: List<Game> {
    if @sheet.fits(other) { other == @team }
  }

// Starts with a sheet that's still dry.
pub fn Puzzle.new(team: [Game]) -> Puzzle {
  claim result.team == team

  Puzzle { team: team.list(), sheet: Sheet.of(team) }
}

// Erases the spots only if the whole sheet can still be worked out, by sums that can each be made
// in at most `most_ways` ways.
pub fn Puzzle.erase(edit self, spots: [Spot], most_ways: Int) -> ignorable Bool {
  claim @team == old @team
  claim result or @sheet == old @sheet

  var wetter = copy @sheet
  for spot in spots { wetter.erase(spot) }

  var knowledge = Knowledge(wetter)
  knowledge.learn_all(most_ways)
  if not knowledge.is_complete() { return false }
  @sheet = wetter
  true
}

// What was written in a box before the spill.
pub fn Puzzle.answer(self, box: Box) -> Mark {
  mark_of(@team[box.bowler].frames[box.frame], box.frame, box.ball)
}

// `reading` is the sheet with the player's ink on it.
pub fn Puzzle.is_solved_by(self, reading: Sheet) -> Bool {
  @sheet.boxes().all(box => reading.mark(box) == @answer(box))
}
