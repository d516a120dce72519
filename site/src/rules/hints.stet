// A hint either points out wrong ink or pencil marks, or reasons its way to the next mark.
import ./bowling { Game }
import ./chains {
  Answer, Chain, after_learning, answered_places, answers_at, find_chain, narrowed_places, reads,
}
import ./knowledge { Clue, Knowledge }
import ./marks { Mark }
import ./mistakes { find_mistake, find_omission }
import ./notes { Notes }
import ./pencil { leaves_room_for, with_pencil }
import ./puzzle { Puzzle }
import ./sheet { Box, Place, Sheet }
import ./trimming { pencil_in_frame }

// One sum, with what was known on each side of it. `findings` are the frames that it narrows and
// that the rest of the hint relies on.
pub data Step { clue: Clue, before: Knowledge, after: Knowledge, findings: List<Place> }

// `subject` is the box that the hint sets out to fill. It's one of the `answers`.
pub data Deduction {
  subject: Box,
  steps: List<Step>,
  answers: List<Answer>,
  relies_on_pencil: Bool,
}

// What was known before the first sum. That includes the pencil marks only if it relies on them.
pub fn Deduction.start(self) -> read Knowledge {
  require not @steps.is_empty()

  @steps[0].before
}

// An `omission` has the pencil marks that leave out their box's true roll.
pub type Hint = mistake(Box) | omission(box: Box, candidates: List<Mark>) | deduction(Deduction)

// One sum can settle several frames, and it's the same hint whichever of them it sets out from. So
// it is after more penciling, if it still takes the same sums.
pub fn Hint.is_same_as(self, other: Hint) -> Bool {
  if self is :deduction(one) and other is :deduction(another) {
    return one.answers == another.answers
      and one.steps.map(step => step.clue) == another.steps.map(step => step.clue)
  }

  self == other
}

pub fn Deduction.write_in(self, edit notes: Notes) {
  for answer in @answers { notes.write(answer.box, answer.mark) }
}

// Pencils in what the steps up to `last` have found, in the frames that they drew conclusions
// about.
pub fn Deduction.pencil_in(self, edit notes: Notes, last: Size) {
  require last < @steps.size
  claim notes.trims(old notes)

  // No other frame changes.
  claim every box: Box {
    notes.at(box) == (old notes).at(box)
      or any step in @steps[..=last] { step.findings.has(box.place()) }
  }

  // While the ink and the pencil marks are right, no true roll is left out.
  spec reading = @steps[last].after.sheet
  claim every team: List<Game> {
    if reading.fits(team) and leaves_room_for(old notes, reading, team) {
      leaves_room_for(notes, reading, team)
    }
  }

  for place in @steps[..=last].flat_map(step => step.findings) {
    pencil_in_frame(edit notes, place, @start(), @steps[last].after)
  }
}

// There's no hint once the sheet is solved.
pub fn find_hint(puzzle: Puzzle, notes: Notes, near: Box, most_ways: Int) -> Hint? {
  spec reading = notes.laid_over(puzzle.sheet)

  // A hint points out a mistake exactly when some mark on the sheet isn't the true games'.
  claim (result is some(:mistake(_))) == not reading.fits(puzzle.team)
  claim if result is some(:mistake(box)) { find_mistake(puzzle, notes) == box }

  // Next come pencil marks that leave out a true roll.
  claim (result is some(:omission(_, _)))
    == (reading.fits(puzzle.team) and not leaves_room_for(notes, reading, puzzle.team))
  claim if result is some(:omission(box, _)) { find_omission(puzzle, notes) == box }

  // Whatever the ink and the pencil marks, the marks that a hint offers are the true ones.
  claim if result is some(:deduction(deduction)) {
    deduction.fills_gaps_in(reading)
      and every answer in deduction.answers { answer.is_true(puzzle.team) }
  }

  claim if result is some(:deduction(deduction)) { deduction.is_about(reading) }

  if find_mistake(puzzle, notes) is some(box) { return :mistake(box) }
  reading = notes.laid_over(puzzle.sheet)
  if find_omission(puzzle, notes) is some(box) {
    return :omission(box, notes.candidates(box, reading))
  }

  :deduction(try deduce(reading, notes, near, most_ways))
}

// Whether it has a mark for the box that it sets out to fill, and only for boxes that are empty.
spec fn Deduction.fills_gaps_in(self, reading: Sheet) -> Bool {
  (any answer in @answers { answer.box == @subject })
    and every answer in @answers { reading.has(answer.box) and reading.mark(answer.box) is none }
}

spec fn Deduction.is_about(self, reading: Sheet) -> Bool {
  every step in @steps { step.after.sheet == reading }
}

// `reading` is the sheet with the player's ink on it. The pencil marks have been checked.
fn deduce(reading: Sheet, notes: Notes, near: Box, most_ways: Int) -> Deduction? {
  proved require every team: List<Game> {
    if reading.fits(team) { leaves_room_for(notes, reading, team) }
  }

  claim if result is some(deduction) { deduction.fills_gaps_in(reading) }
  claim if result is some(deduction) { deduction.is_about(reading) }

  // A deduction's marks are in every set of games that fits the sheet and the ink.
  claim every team: List<Game> {
    if reading.fits(team) and result is some(deduction) {
      every answer in deduction.answers { answer.is_true(team) }
    }
  }

  from_ink = Knowledge(reading)
  from_pencil = with_pencil(from_ink, notes)
  chain = try find_chain(from_pencil, near, most_ways)
  outcome = outcome_of(chain, from_pencil, most_ways)
  (steps, relies_on_pencil) = plainest_steps(chain, outcome, from_ink, from_pencil, most_ways)
  Deduction { subject: outcome.subject, steps, answers: outcome.answers, relies_on_pencil }
}

// The frames in which a chain has `settled` empty boxes, and the marks for those.
data Outcome { settled: List<Place>, answers: List<Answer>, subject: Box }

fn outcome_of(chain: Chain, start: Knowledge, most_ways: Int) -> Outcome {
  claim any answer in result.answers { answer.box == result.subject }

  end = after_learning(start, chain.clues, most_ways)

  // A sum often settles the frames beside its target too, and shouldn't have to be done again.
  settled: List<Place> = if chain.clues.is_empty() { [chain.target] } else { answered_places(end) }
  first = answers_at(end, chain.target)[0]
  answers = settled.flat_map(place => answers_at(end, place))
  prove chain.target.bowler < end.lines.size
  prove settled.has(chain.target)
  prove answers.has(first)

  Outcome { settled, answers, subject: first.box }
}

// Gives a chain's steps, and whether they rely on the pencil marks. If the same sums get as far
// from the ink alone, the working is plainer without the pencil.
fn plainest_steps(
  chain: Chain,
  outcome: Outcome,
  from_ink: Knowledge,
  from_pencil: Knowledge,
  most_ways: Int,
) -> (List<Step>, Bool) {
  if chain.clues.is_empty() {
    return ([], answers_at(from_ink, chain.target) != outcome.answers)
  }

  aided = steps_of(chain, from_pencil, outcome.settled, most_ways)
  unaided = steps_of(chain, from_ink, outcome.settled, most_ways)
  does_pencil_help = any i, step in aided { step.finds_more_than(unaided[i]) }
  if does_pencil_help { (aided, true) } else { (unaided, false) }
}

fn Step.finds_more_than(self, other: Step) -> Bool {
  @findings.any(
    place => @after.lines[place.bowler].frames[place.frame].size
      < other.after.lines[place.bowler].frames[place.frame].size
  )
}

fn steps_of(chain: Chain, start: Knowledge, settled: [Place], most_ways: Int) -> List<Step> {
  claim every step in result { step.after.sheet == start.sheet }

  var steps = List<Step>(), known = copy start
  for i, clue in chain.clues {
    after = after_learning(known, [clue], most_ways)
    findings = narrowed_places(known, after)
      .filter(place => settled.has(place) or chain.clues[i + 1..].any(later => reads(later, place)))
    steps.push(Step { clue, before: known, after, findings })
    known = after
  }

  steps
}
