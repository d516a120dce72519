import random
import ../rules/bowling { Frame }
import ../rules/deal { Deal, Level, SheetId, deal }
import ../rules/hints { Deduction }
import ../rules/knowledge { Clue, Knowledge }
import ../rules/chains { after_learning, narrowed_places }
import ../rules/marks { Mark, mark_of }
import ../rules/notes { Notes, all_marks }
import ../rules/options { Options }
import ../rules/samples { corner, line, sheet_of }
import ../rules/sheet { Box, Sheet, boxes_in }
import ../rules/solving { ink_rightly, pencil_rightly, solve_by_hints }
import ./skeptic { expect_true, follow_sums, is_true_of, read_remark, rolls_of }

fn text_of(explanation: Explanation) -> Text {
  sums = explanation.sums.map(terms => terms.map(term => "[{term.figure}]").join(" + "))
  parts = [explanation.evidence]
    + explanation.premises
    + [explanation.reasoning]
    + sums
    + ["So"]
    + explanation.conclusions
  parts.join(" ")
}

// Every hint that it takes to solve a sheet, from these notes on.
fn hints_to_solve(dealt: Deal, notes: Notes, near: Box) -> List<Deduction> {
  var all = List<Deduction>()
  solve_by_hints(dealt, notes, near, (hint, _) => all.push(hint))
  all
}

fn explanations(level: Level, number: Int) -> List<Explanation> {
  dealt = deal(SheetId { level, number })
  hints_to_solve(dealt, Notes {}, corner)
    .flat_map(hint => hint.steps.map(step => explain(step, hint.start(), dealt.names)))
}

// Explains one clue on a sheet where the machine counted `count` pins in every frame.
fn explained(lines: [Str], count: Int, clue: Clue) -> Text {
  before = Knowledge(sheet_of(lines, count))
  after = after_learning(before, [clue], 4)
  step = Step { clue, before, after, findings: narrowed_places(before, after) }
  names: List<Text> = ["Ada", "Bud", "Cleo"]
  text_of(explain(step, before, names[..lines.size]))
}

test "a spare's bonus tells the next roll, and a frame that doesn't matter isn't mentioned" {
  expect explained(["9-=9 6?=26 ?? 3?"], 0, :totals(0, Span { from: 1, end: 2 }))
    == "Ada's frame 2 scored 26 − 9 = 17. Ada's frame 2 starts with 6. "
      + "There is just one way to make 17: [10 + 7] "
      + "So Ada's frame 2 is 6 then a spare. Ada's frame 3 starts with 7."
}

test "a later frame explains an earlier one" {
  expect explained(["??=17 3?"], 0, :totals(0, Span { from: 0, end: 1 }))
    == "Ada's frame 1 scored 17. Ada's frame 2 starts with 3. "
      + "There is just one way to make 17: [10 + 7] "
      + "So Ada's frame 1 is a strike. Ada's frame 2 is 3 then 4."
}

test "a double is shown roll by roll" {
  expect explained(["??=24"], 0, :totals(0, Span { from: 0, end: 1 })).ends_with(
    "[10 + 10 + 4] So Ada's frame 1 is a strike. Ada's frame 2 is a strike. Ada's frame 3 starts with 4."
  )
}

test "the machine's count gives an exact share, a floor or a ceiling" {
  expect explained(["X", "6?", "34"], 25, :count(1, 0))
    == "The machine counted 25 pins in frame 1. Bud's frame 1 starts with 6. "
      + "Bud knocked down the rest, 25 − 17 = 8: [10] + [?] + [7] So Bud's frame 1 is 6 then 2."
  expect explained(["??", "6?"], 20, :count(1, 0))
    .contains("at least 20 − 10 = 10: [0 to 10] + [?]")
  expect explained(["8?", "6?"], 14, :count(1, 0)).contains("at most 14 − 8 = 6: [8 to 10] + [?]")
  expect explained(["8?", "??"], 14, :count(1, 0))
    .contains("at least 14 − 10 = 4 and at most 14 − 8 = 6")
}

test "every sum that a hint prints comes to its total" {
  for explanation in explanations(each(Level.splash, Level.spill, Level.flood), each(1..=4)) {
    expect not explanation.sums.is_empty()
    expect explanation.conclusions.all(sentence => not sentence.ends_with(" ."))
    if explanation.evidence.starts_with("The machine") { continue }
    for terms in explanation.sums {
      numbers = terms.flat_map(term => term.figure.words().list().filter_map(word => word.to_int()))
      expect numbers.sum() == explanation.total
    }
  }
}

// A sentence that's true of the real game only by luck is no deduction.
fn expect_known(sentences: [Text], known: Knowledge, dealt: Deal) {
  for sentence in sentences {
    remark = read_remark(sentence, dealt)
    options = known.lines[remark.bowler].frames[remark.number - 1]
    expect options.all(frame => is_true_of(remark.phrase, rolls_of(frame, remark.number)))
  }
}

// Whether the marks in a frame's boxes, in ink and in pencil, leave this way to bowl it.
fn is_left_open(frame: Frame, place: Place, notes: Notes, reading: Sheet) -> Bool {
  boxes_in(place.bowler, place.frame).all(box => {
    mark = mark_of(frame, box.frame, box.ball)
    if reading.mark(box) is some(written) { return written == mark }
    penciled = notes.candidates(box, reading)
    penciled.is_empty() or penciled.has(mark) or mark == :unused
  })
}

// A reader who knows only the premises that are printed should find no more ways than are listed.
// If the hint says that it relies on pencil marks, they look at those in the frames that it names.
fn expect_enough_premises(explanation: Explanation, step: Step, dealt: Deal, relied_on: Notes?) {
  :totals(_, span) = step.clue else return
  var told = Options.of(line("??"))
  for sentence in explanation.premises {
    remark = read_remark(sentence, dealt)
    told.frames[remark.number - 1].retain(
      frame => is_true_of(remark.phrase, rolls_of(frame, remark.number))
    )
    if relied_on is some(notes) {
      place = Place { bowler: remark.bowler, frame: remark.number - 1 }
      told.frames[place.frame].retain(frame => is_left_open(frame, place, notes, step.before.sheet))
    }
  }

  expect ways_to_score(explanation.total, span, told)?.size == explanation.sums.size
}

fn expect_true_step(step: Step, start: Knowledge, dealt: Deal, relied_on: Notes?) {
  explanation = explain(step, start, dealt.names)
  expect_true(explanation, dealt)
  expect_known(explanation.premises, step.before, dealt)
  expect_known(explanation.conclusions, step.after, dealt)
  expect_enough_premises(explanation, step, dealt, relied_on)
}

fn expect_true_hints(dealt: Deal, notes: Notes, near: Box) {
  hints = hints_to_solve(dealt, notes, near)
  expect hints.any(hint => not hint.steps.is_empty())
  for hint in hints {
    for step in hint.steps { expect_true_step(step, hint.start(), dealt, none) }
  }
}

// Flood's sheets 61 and 190 once spoke of a third roll in an open frame.
test "all that a hint prints is true of the games that were bowled" {
  set_time_limit(120s)
  level = each(Level.splash, Level.spill, Level.flood)
  number = each(1, 2, 3, 4, 5, 6, 7, 8, 61, 190)
  expect_true_hints(deal(SheetId { level, number }), Notes {}, corner)
}

test "so it is on any sheet, wherever the player has got to" (id: SheetId, seed: Int) {
  set_time_limit(120s)
  dealt = deal(id)
  boxes = dealt.puzzle.sheet.boxes()
  var rng = random.new(seed), notes = Notes {}
  ink_rightly(edit notes, dealt.puzzle, 0.2, edit rng)
  expect_true_hints(dealt, notes, boxes[rng.below(boxes.size)])
}

// Expects a step to say something that the player couldn't have read off the sheet.
fn expect_news(explanation: Explanation, notes: Notes, dealt: Deal) {
  reading = notes.laid_over(dealt.puzzle.sheet)
  expect explanation.conclusions.any(sentence => {
    remark = read_remark(sentence, dealt)
    place = Place { bowler: remark.bowler, frame: remark.number - 1 }
    legal_at(place.frame).any(
      frame => is_left_open(frame, place, notes, reading)
        and not is_true_of(remark.phrase, rolls_of(frame, remark.number))
    )
  })
}

fn expect_true_hints_from_pencil(id: SheetId, seed: Int) {
  dealt = deal(id)
  var rng = random.new(seed), penciled = Notes {}
  pencil_rightly(edit penciled, dealt.puzzle, edit rng)
  solve_by_hints(dealt, penciled, corner, (next, notes) => {
    for step in next.steps {
      expect_true_step(step, next.start(), dealt, if next.relies_on_pencil { notes } else { none })
      expect_news(explain(step, next.start(), dealt.names), notes, dealt)
    }

    // A hint that doesn't own up to the pencil has to follow from the ink alone.
    if not next.relies_on_pencil {
      inked = Knowledge(notes.laid_over(dealt.puzzle.sheet))
      unaided = after_learning(inked, next.steps.map(step => step.clue), id.level.most_ways)
      expect next.steps.is_empty() or next.steps[0].before == inked
      expect next.answers.all(answer => unaided.settled_mark(answer.box) == answer.mark)
    }
  })
}

test "so it is with any right pencil marks, and each step goes beyond them" (
  id: SheetId,
  seed: Int,
) {
  set_time_limit(120s)
  expect_true_hints_from_pencil(id, seed)
}

// Words can't say exactly what a third box leaves open when it has both numbers and a spare.
test "a step may need the pencil marks themselves, as well as its words for them" {
  expect_true_hints_from_pencil(SheetId { level: :flood, number: 3 }, 37)
}

// The ways to bowl each frame that a player can read off the sheet.
fn read_off(notes: Notes, reading: Sheet) -> List<Options> {
  List.filled_by(reading.lines.size, bowler => Options {
    frames: List.filled_by(
      10,
      at => legal_at(at)
        .filter(frame => is_left_open(frame, Place { bowler, frame: at }, notes, reading)),
    ),
  })
}

// Expects each sentence to allow the ways that are `left` and no others, so that it both follows
// and loses nothing. Only a tenth frame's words may leave some of that to the `pencil` marks.
fn expect_exact(sentences: [Text], left: [Options], pencil: Notes, reading: Sheet, dealt: Deal) {
  for sentence in sentences {
    remark = read_remark(sentence, dealt)
    place = Place { bowler: remark.bowler, frame: remark.number - 1 }
    var allowed = legal_at(place.frame)
      .filter(frame => is_true_of(remark.phrase, rolls_of(frame, remark.number)))
    if remark.number == 10
        and boxes_in(place.bowler, 9).any(box => not pencil.candidates(box, reading).is_empty()) {
      allowed.retain(frame => is_left_open(frame, place, pencil, reading))
    }

    expect (sentence, allowed) == (sentence, left[place.bowler].frames[place.frame])
  }
}

fn could_be(mark: Mark, box: Box, left: [Options]) -> Bool {
  left[box.bowler].frames[box.frame].any(frame => mark_of(frame, box.frame, box.ball) == mark)
}

// Follows a hint with nothing but the marks on the sheet and what the hint prints. The pencil marks
// count only if it says that it relies on them.
fn expect_to_follow(hint: Deduction, notes: Notes, dealt: Deal) {
  reading = notes.laid_over(dealt.puzzle.sheet)
  pencil = if hint.relies_on_pencil { copy notes } else { Notes {} }
  var left = read_off(pencil, reading)
  for i, step in hint.steps {
    working = explain(step, hint.start(), dealt.names)
    expect_exact(working.premises, left, pencil, reading, dealt)
    expect_enough_premises(working, step, dealt, if hint.relies_on_pencil { notes } else { none })
    follow_sums(working, edit left, dealt)
    expect_exact(working.conclusions, left, pencil, reading, dealt)

    var penciled_in = Notes {}
    hint.pencil_in(edit penciled_in, i)
    for box, note in penciled_in.boxes {
      expect note.pencil == all_marks.filter(mark => could_be(mark, box, left))
    }
  }

  for answer in hint.answers {
    expect (all_marks + [:unused]).filter(mark => could_be(mark, answer.box, left)) == [answer.mark]
  }
}

fn expect_hints_to_follow(dealt: Deal, notes: Notes, near: Box) {
  solve_by_hints(dealt, notes, near, (hint, so_far) => expect_to_follow(hint, so_far, dealt))
}

test "each conclusion and mark of a hint follows from what it has printed" {
  set_time_limit(120s)
  id = SheetId { level: each(Level.splash, Level.spill, Level.flood), number: each(1..=15) }
  expect_hints_to_follow(deal(id), Notes {}, corner)
}

test "so it does on any sheet, from any right ink and pencil marks" (id: SheetId, seed: Int) {
  set_time_limit(120s)
  dealt = deal(id)
  boxes = dealt.puzzle.sheet.boxes()
  var rng = random.new(seed), notes = Notes {}
  share_inked = 0.3 * rng.float()
  ink_rightly(edit notes, dealt.puzzle, share_inked, edit rng)
  if rng.chance(0.7) { pencil_rightly(edit notes, dealt.puzzle, edit rng) }
  expect_hints_to_follow(dealt, notes, boxes[rng.below(boxes.size)])
}
