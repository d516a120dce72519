// A hint either points out wrong ink, or reasons its way to the next mark.
import ./bowling { Game }
import ./chains {
  Answer, Chain, Place, after_learning, answered_places, answers_at, find_chain, narrowed_places,
  reads,
}
import ./knowledge { Clue, Knowledge }
import ./puzzle { Puzzle }
import ./sheet { Box, Sheet }

// One sum, with what was known on each side of it. `findings` are the frames that it narrows and
// that the rest of the hint relies on.
pub data Step { clue: Clue, before: Knowledge, after: Knowledge, findings: List<Place> }

// `subject` is the box that the hint sets out to fill. It's one of the `answers`.
pub data Deduction { subject: Box, steps: List<Step>, answers: List<Answer> }

pub type Hint = mistake(Box) | deduction(Deduction)

// `reading` is the sheet with the player's ink on it. There's no hint once that's solved.
pub fn find_hint(puzzle: Puzzle, reading: Sheet, near: Box, most_ways: Int) -> Hint? {
  // Right ink is never called a mistake.
  claim if result is some(:mistake(box)) { is_wrong(puzzle, reading, box) }

  // A deduction's marks are in every set of games that fits the sheet and the ink.
  claim every team: List<Game> {
    if reading.fits(team) and result is some(:deduction(deduction)) {
      every answer in deduction.answers { answer.is_true(team) }
    }
  }

  if reading.boxes().first_where(box => is_wrong(puzzle, reading, box)) is some(box) {
    return :mistake(box)
  }

  start = Knowledge(reading)
  chain = try find_chain(start, near, most_ways)
  end = after_learning(start, chain.clues, most_ways)

  // A sum often settles the frames beside its target too, and shouldn't have to be done again.
  settled: List<Place> = if chain.clues.is_empty() { [chain.target] } else { answered_places(end) }
  :deduction(Deduction {
    subject: answers_at(end, chain.target)[0].box,
    steps: steps_of(chain, start, settled, most_ways),
    answers: settled.flat_map(place => answers_at(end, place)),
  })
}

fn is_wrong(puzzle: Puzzle, reading: Sheet, box: Box) -> Bool {
  reading.mark(box) is some(mark) and mark != puzzle.answer(box)
}

fn steps_of(chain: Chain, start: Knowledge, settled: [Place], most_ways: Int) -> List<Step> {
  var steps = List<Step>(), known = copy start
  for i, clue in chain.clues {
    after = after_learning(known, [clue], most_ways)
    findings = narrowed_places(known, after)
      .filter(place => settled.has(place) or chain.clues[i + 1..].any(later => reads(later, place)))
    steps.push(Step { clue, before: known, after, findings })
    known = after
  }

  steps
}
