// A soggy sheet, together with the games that were on it.
import ./bowling { Game, frame_count }
import ./knowledge { Knowledge }
import ./marks { Mark, box_count, mark_of }
import ./notes { Notes }
import ./sheet { Box, Sheet, Spot }

pub type Puzzle { pub readonly team: List<Game>, pub readonly sheet: Sheet }
  // Every mark, total and count on the sheet is right.
  claim @sheet.fits(@team)
  // No other legal games fit it, down to how each frame's pins split between its rolls.
  claim every other: List<Game> {
    if @sheet.fits(other) { other == @team }
  }

// Starts with a sheet that's still dry.
pub fn Puzzle.new(team: [Game]) -> Puzzle {
  claim result.team == team

  Puzzle { team: team.list(), sheet: Sheet.of(team) }
}

// Erases the spots only if the whole sheet can still be worked out, by sums that can each be made
// in at most `most_ways` ways.
pub fn Puzzle.erase(edit self, spots: [Spot], most_ways: Int) -> ignorable Bool {
  claim @team == old @team
  claim result or @sheet == old @sheet

  var wetter = copy @sheet
  for spot in spots { wetter.erase(spot) }

  var knowledge = Knowledge(wetter)
  knowledge.learn_all(most_ways)
  if not knowledge.is_complete() { return false }
  @sheet = wetter
  true
}

// What was written in a box before the spill.
pub fn Puzzle.answer(self, box: Box) -> Mark {
  mark_of(@team[box.bowler].frames[box.frame], box.frame, box.ball)
}

// Whether a ball was rolled for this box, and its mark was washed away.
pub spec fn Puzzle.needs(self, box: Box) -> Bool {
  @sheet.has(box) and @sheet.mark(box) is none and @answer(box) != :unused
}

// Whether ink names a box's roll. A spare may be written as the number that cleared the pins.
pub spec fn Puzzle.is_true_roll(self, box: Box, ink: Mark) -> Bool {
  frame = @team[box.bowler].frames[box.frame]
  rolled = if box.ball == 1 { frame.second } else { frame.third }
  ink == @answer(box) or (@answer(box) == :spare and ink == :pins(rolled))
}

spec fn Puzzle.has_roll_before(self, box: Box, notes: Notes) -> Bool {
  if box.ball == 0 { return false }
  before = Box { ..box, ball: box.ball - 1 }
  @sheet.mark(before) is not none or notes.at(before).ink is not none
}

// Whether all the ink in the wet boxes is right. A number needs the roll before it to be a spare.
pub spec fn Puzzle.agrees_with(self, notes: Notes) -> Bool {
  every box: Box {
    if @sheet.has(box) and @sheet.mark(box) is none and notes.at(box).ink is some(ink) {
      ink == @answer(box) or (@is_true_roll(box, ink) and @has_roll_before(box, notes))
    }
  }
}

pub fn Puzzle.is_solved_by(self, notes: Notes) -> Bool {
  // It's finished exactly when every box is filled, and the marks are those of the true games.
  spec inked = notes.laid_over(@sheet)
  claim result == (inked.is_full() and inked.fits(@team))

  // Nobody who fills it with legal games that fit the evidence is told that it isn't finished.
  claim every team: List<Game> {
    if inked.is_full() and inked.fits(team) { result }
  }

  // Writing each lost roll in its box always finishes it, whatever else has been written.
  claim if every box: Box {
    if @needs(box) { notes.at(box).ink is some(ink) and @is_true_roll(box, ink) }
  } {
    result
  }

  // It isn't finished while a lost roll has no ink.
  claim every box: Box {
    if @needs(box) and notes.at(box).ink is none { not result }
  }

  reading = notes.laid_over(@sheet)
  is_solved = @sheet.boxes().all(box => reading.mark(box) == @answer(box))
  prove every bowler, line in reading.lines {
    if is_solved { line.is_full() and line.fits(@team[bowler]) }
  } by {
    right_marks_fill_the_line(self, reading, bowler)
  }

  is_solved
}

// This is a lemma of its own only because that's much quicker to prove.
proof fn right_marks_fill_the_line(puzzle: Puzzle, reading: Sheet, bowler: Size) {
  require bowler < reading.lines.size, reading.lines.size == puzzle.team.size
  require every box: Box {
    if puzzle.sheet.has(box) { reading.mark(box) == puzzle.answer(box) }
  }

  claim every frame, cell in reading.lines[bowler].cells {
    every ball in 0..box_count(frame) {
      cell.marks[ball] == mark_of(puzzle.team[bowler].frames[frame], frame, ball)
    }
  }

  prove every frame in 0..frame_count {
    every ball in 0..box_count(frame) { puzzle.sheet.has(Box { bowler, frame, ball }) }
  }
}
