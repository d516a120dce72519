import random
import ../rules/bowling { Frame }
import ../rules/deal { Deal, Level, SheetId, deal }
import ../rules/hints { Deduction }
import ../rules/knowledge { Clue, Knowledge }
import ../rules/chains { after_learning, narrowed_places }
import ../rules/marks { Mark, mark_of }
import ../rules/notes { Notes, all_marks }
import ../rules/options { Options }
import ../rules/samples { corner, line, sheet_of }
import ../rules/sheet { Box, Sheet, boxes_in }
import ../rules/solving { ink_rightly, pencil_rightly, solve_by_hints }
import ./skeptic { expect_true, follow_sums, is_true_of, read_remark, rolls_of }

fn text_of(explanation: Explanation) -> Text {
  sums = explanation.sums.map(terms => terms.map(term => "[{term.figure}]").join(" + "))
  parts = [explanation.evidence]
    + explanation.premises
    + [explanation.reasoning]
    + sums
    + ["So"]
    + explanation.conclusions
  parts.join(" ")
}

// Explains one clue on a sheet where the machine counted `count` pins in every frame.
fn explained(lines: [Str], count: Int, clue: Clue) -> Text {
  before = Knowledge(sheet_of(lines, count))
  after = after_learning(before, [clue], 4)
  step = Step { clue, before, after, findings: narrowed_places(before, after) }
  names: List<Text> = ["Ada", "Bud", "Cleo"]
  text_of(explain(step, before, names[..lines.size]))
}

test "a spare's bonus tells the next roll, and a frame that doesn't matter isn't mentioned" {
  expect explained(["9-=9 6?=26 ?? 3?"], 0, :totals(0, Span { from: 1, end: 2 }))
    == "Ada's frame 2 scored 26 − 9 = 17. Ada's frame 2 starts with 6. "
      + "There is just one way to make 17: [10 + 7] "
      + "So Ada's frame 2 is 6 then a spare. Ada's frame 3 starts with 7."
}

test "a later frame explains an earlier one" {
  expect explained(["??=17 3?"], 0, :totals(0, Span { from: 0, end: 1 }))
    == "Ada's frame 1 scored 17. Ada's frame 2 starts with 3. "
      + "There is just one way to make 17: [10 + 7] "
      + "So Ada's frame 1 is a strike. Ada's frame 2 is 3 then 4."
}

test "a double is shown roll by roll" {
  expect explained(["??=24"], 0, :totals(0, Span { from: 0, end: 1 })).ends_with(
    "[10 + 10 + 4] So Ada's frame 1 is a strike. Ada's frame 2 is a strike. Ada's frame 3 starts with 4."
  )
}

test "the machine's count gives an exact share, a floor or a ceiling" {
  expect explained(["X", "6?", "34"], 25, :count(1, 0))
    == "The machine counted 25 pins in frame 1. Bud's frame 1 starts with 6. "
      + "Bud knocked down the rest, 25 − 17 = 8: [10] + [?] + [7] So Bud's frame 1 is 6 then 2."
  expect explained(["??", "6?"], 20, :count(1, 0))
    .contains("at least 20 − 10 = 10: [0 to 10] + [?]")
  expect explained(["8?", "6?"], 14, :count(1, 0)).contains("at most 14 − 8 = 6: [8 to 10] + [?]")
  expect explained(["8?", "??"], 14, :count(1, 0))
    .contains("at least 14 − 10 = 4 and at most 14 − 8 = 6")
}

// Whether the marks in a frame's boxes, in ink and in pencil, leave this way to bowl it.
fn is_left_open(frame: Frame, place: Place, notes: Notes, reading: Sheet) -> Bool {
  boxes_in(place).all(box => {
    mark = mark_of(frame, box.frame, box.ball)
    if reading.mark(box) is some(written) { return written == mark }
    penciled = notes.candidates(box, reading)
    penciled.is_empty() or penciled.has(mark) or mark == :unused
  })
}

// The ways to bowl each frame that a player can read off the sheet.
fn read_off(notes: Notes, reading: Sheet) -> List<Options> {
  List.filled_by(reading.lines.size, bowler => Options {
    frames: List.filled_by(
      10,
      at => legal_at(at)
        .filter(frame => is_left_open(frame, Place { bowler, frame: at }, notes, reading)),
    ),
  })
}

// The frame that a sentence is about, and the ways to bowl it that its words allow.
fn allowed_by(sentence: Str, dealt: Deal) -> (Place, List<Frame>) {
  remark = read_remark(sentence, dealt)
  place = Place { bowler: remark.bowler, frame: remark.number - 1 }
  allowed =
    legal_at(place.frame).filter(frame => is_true_of(remark.phrase, rolls_of(frame, remark.number)))
  (place, allowed)
}

// Expects each sentence to allow the ways that are `left` and no others, so that it both follows
// and loses nothing. Only a tenth frame's words may leave some of that to the `pencil` marks.
fn expect_exact(sentences: [Text], left: [Options], pencil: Notes, reading: Sheet, dealt: Deal) {
  for sentence in sentences {
    (place, by_words) = allowed_by(sentence, dealt)
    is_penciled_tenth = place.frame == 9
      and boxes_in(place).any(box => not pencil.candidates(box, reading).is_empty())
    allowed =
      by_words.filter(frame => not is_penciled_tenth or is_left_open(frame, place, pencil, reading))
    expect (sentence, allowed) == (sentence, left[place.bowler].frames[place.frame])
  }
}

// A reader who knows only the premises that are printed should find no more ways than are listed.
// If the hint says that it relies on pencil marks, they look at those in the frames that it names.
fn expect_enough_premises(working: Explanation, step: Step, dealt: Deal, relied_on: Notes?) {
  :totals(_, span) = step.clue else return
  var told = Options.of(line("??"))
  for sentence in working.premises {
    (place, allowed) = allowed_by(sentence, dealt)
    told.frames[place.frame].retain(frame => allowed.has(frame))
    if relied_on is some(notes) {
      told.frames[place.frame].retain(frame => is_left_open(frame, place, notes, step.before.sheet))
    }
  }

  expect ways_to_score(working.total, span, told)?.size == working.sums.size
}

// Expects a step to say something that the player couldn't have read off the sheet.
fn expect_news(working: Explanation, notes: Notes, reading: Sheet, dealt: Deal) {
  expect working.conclusions.any(sentence => {
    (place, allowed) = allowed_by(sentence, dealt)
    legal_at(place.frame)
      .any(frame => is_left_open(frame, place, notes, reading) and not allowed.has(frame))
  })
}

// A hint that doesn't own up to the pencil has to follow from the ink alone.
fn expect_from_ink_alone(hint: Deduction, reading: Sheet, dealt: Deal) {
  from_ink = Knowledge(reading)
  unaided = after_learning(from_ink, hint.steps.map(step => step.clue), dealt.id.level.most_ways)
  expect hint.steps.is_empty() or hint.start() == from_ink
  expect hint.answers.all(answer => unaided.settled_mark(answer.box) == answer.mark)
}

fn could_be(mark: Mark, box: Box, left: [Options]) -> Bool {
  left[box.bowler].frames[box.frame].any(frame => mark_of(frame, box.frame, box.ball) == mark)
}

// Holds each step of a hint against the real games, and follows it with nothing but the marks on
// the sheet and what it prints. The pencil marks count only if it says that it relies on them.
fn expect_sound(hint: Deduction, notes: Notes, dealt: Deal) {
  reading = notes.laid_over(dealt.puzzle.sheet)
  if not hint.relies_on_pencil { expect_from_ink_alone(hint, reading, dealt) }
  pencil = if hint.relies_on_pencil { copy notes } else { Notes {} }
  var left = read_off(pencil, reading)
  for i, step in hint.steps {
    working = explain(step, hint.start(), dealt.names)
    expect_true(working, dealt)
    expect_news(working, notes, reading, dealt)
    expect_exact(working.premises, left, pencil, reading, dealt)
    expect_enough_premises(working, step, dealt, if hint.relies_on_pencil { notes } else { none })
    follow_sums(working, edit left, dealt)
    expect_exact(working.conclusions, left, pencil, reading, dealt)

    var penciled_in = Notes {}
    hint.pencil_in(edit penciled_in, i)
    for box, note in penciled_in.boxes {
      expect note.pencil == all_marks.filter(mark => could_be(mark, box, left))
    }
  }

  for answer in hint.answers {
    expect (all_marks + [:unused]).filter(mark => could_be(mark, answer.box, left)) == [answer.mark]
  }
}

// Checks every hint that it takes to solve a sheet from these notes, and counts their steps.
fn check_hints(dealt: Deal, notes: Notes, near: Box) -> ignorable Int {
  var steps = 0
  solve_by_hints(dealt, notes, near, (hint, so_far) => {
    expect_sound(hint, so_far, dealt)
    steps += hint.steps.size
  })

  steps
}

// Flood's sheets 61 and 190 once spoke of a third roll in an open frame.
test "a blank sheet's hints are true, say something new, and follow from what they print" {
  set_time_limit(120s)
  level = each(Level.splash, Level.spill, Level.flood)
  number = each(List.filled_by(15, i => i + 1) + [61, 190])
  expect check_hints(deal(SheetId { level, number }), Notes {}, corner) > 0
}

test "hints are sound on any sheet, from any right ink" (id: SheetId, seed: Int) {
  set_time_limit(120s)
  dealt = deal(id)
  boxes = dealt.puzzle.sheet.boxes()
  var rng = random.new(seed), notes = Notes {}
  ink_rightly(edit notes, dealt.puzzle, 0.2, edit rng)
  expect check_hints(dealt, notes, boxes[rng.below(boxes.size)]) > 0
}

fn check_hints_from_pencil(id: SheetId, seed: Int) {
  dealt = deal(id)
  var rng = random.new(seed), notes = Notes {}
  pencil_rightly(edit notes, dealt.puzzle, edit rng)
  check_hints(dealt, notes, corner)
}

test "hints are sound on any sheet, from any right pencil marks" (id: SheetId, seed: Int) {
  set_time_limit(120s)
  check_hints_from_pencil(id, seed)
}

// Here a tenth frame's words leave some of what's ruled out to its pencil marks.
test "a step may need the pencil marks themselves, as well as its words for them" {
  check_hints_from_pencil(SheetId { level: :flood, number: 3 }, 37)
}

test "hints are sound on any sheet, from right ink and pencil marks together" (
  id: SheetId,
  seed: Int,
) {
  set_time_limit(120s)
  dealt = deal(id)
  boxes = dealt.puzzle.sheet.boxes()
  var rng = random.new(seed), notes = Notes {}
  share_inked = 0.3 * rng.float()
  ink_rightly(edit notes, dealt.puzzle, share_inked, edit rng)
  if rng.chance(0.7) { pencil_rightly(edit notes, dealt.puzzle, edit rng) }
  check_hints(dealt, notes, boxes[rng.below(boxes.size)])
}
