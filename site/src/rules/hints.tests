import random
import ./audit { Audit }
import ./deal { Level, SheetId, deal }
import ./marks { mark_of }
import ./notes { Notes, all_marks, in_order }
import ./samples { corner }
import ./solving { ink_rightly, pencil_rightly, solve_by_hints, solved_notes }

test "hints alone solve a sheet, in chains that are short enough to follow" {
  id = SheetId { level: each(Level.splash, Level.spill, Level.flood), number: each(1..=12) }
  solve_by_hints(deal(id), Notes {}, corner, (deduction, _) => {
    expect not deduction.answers.is_empty()
    expect deduction.steps.all(step => not step.findings.is_empty())
    expect deduction.steps.size <= 10
  })
}

test "hints go on from whichever right marks the player has found" {
  number = each(1..=8)
  puzzle = deal(SheetId { level: :flood, number }).puzzle
  var rng = random.new(number)
  for _ in 0..25 {
    var notes = Notes {}
    ink_rightly(edit notes, puzzle, 0.4, edit rng)
    hint = find_hint(puzzle, notes, corner, Level.flood.most_ways)
    some(:deduction(deduction)) = hint else panic("there's no deduction")
    expect deduction.answers.any(answer => answer.box == deduction.subject)
    expect deduction.answers.all(answer => answer.mark == puzzle.answer(answer.box))
  }
}

// The claims say nothing of a call that panics, or of whether the hints ever finish.
test "hints alone rescue a sheet that's been scribbled on" (id: SheetId, seed: Int) {
  set_time_limit(120s)
  puzzle = deal(id).puzzle
  boxes = puzzle.sheet.boxes()
  var rng = random.new(seed), notes = Notes {}
  for box in boxes {
    while rng.chance(0.6) {
      notes.toggle_pencil(box, all_marks[rng.below(all_marks.size)], puzzle.sheet)
    }

    if rng.chance(0.3) { notes.write(box, all_marks[rng.below(all_marks.size)]) }
  }

  // Each box has its ink and its pencil marks rubbed out at most once, and is filled in at most
  // once.
  for _ in 0..3 * boxes.size {
    audit = Audit.of(Knowledge(notes.laid_over(puzzle.sheet)))
    match find_hint(puzzle, notes, corner, id.level.most_ways) else break {
      :mistake(box) | :omission(box, _) => notes.rub_out(box)
      :deduction(deduction) => {
        expect audit.problem_count() == 0
        expect deduction.answers.all(answer => answer.mark == puzzle.answer(answer.box))
        deduction.write_in(edit notes)
      }
    }
  }

  expect puzzle.is_solved_by(notes)
}

test "a wrong strike is blamed, and not the box that it closes" {
  puzzle = deal(SheetId { level: :splash, number: 1 }).puzzle
  box = Box { bowler: 0, frame: 7, ball: 0 }
  var notes = solved_notes(puzzle)
  notes.write(box, :strike)
  expect find_hint(puzzle, notes, corner, 2) == Hint.mistake(box)
}

test "of two hints as short as each other, the nearer is given" {
  puzzle = deal(SheetId { level: :splash, number: 1 }).puzzle
  near = Box { bowler: 1, frame: 6, ball: 1 }
  expect find_hint(puzzle, Notes {}, near, 2) is some(:deduction(deduction))
    and deduction.answers == [Answer { box: near, mark: :pins(1) }]
}

fn is_possible(mark: Mark, box: Box, known: Knowledge) -> Bool {
  known.lines[box.bowler].frames[box.frame].any(
    frame => mark_of(frame, box.frame, box.ball) == mark
  )
}

// What a box should show once these steps are penciled in, worked out apart from the code by
// the rule for Pencil it in that README.md gives.
fn marks_after(steps: [Step], box: Box, had: List<Mark>) -> List<Mark> {
  (start, now) = (steps[0].before, steps[steps.size - 1].after)
  is_covered = steps.any(step => step.findings.has(box.place()))
  is_narrowed =
    all_marks.any(mark => is_possible(mark, box, start) and not is_possible(mark, box, now))
  left = all_marks.filter(mark => is_possible(mark, box, now) and (had.is_empty() or had.has(mark)))
  if is_covered and is_narrowed and not left.is_empty() { left } else { had }
}

test "any step pencils just what the steps so far have narrowed, and keeps each true roll" (
  number: u16,
  seed: Int,
) {
  set_time_limit(120s)
  dealt = deal(SheetId { level: :flood, number: Int(number) + 1 })
  puzzle = dealt.puzzle
  var rng = random.new(seed), penciled = Notes {}
  pencil_rightly(edit penciled, puzzle, edit rng)
  solve_by_hints(dealt, penciled, corner, (deduction, notes) => {
    reading = notes.laid_over(puzzle.sheet)
    for last in 0..deduction.steps.size - 1 {
      if rng.chance(0.3) { continue }
      before = copy notes
      deduction.pencil_in(edit notes, last)
      expect find_omission(puzzle, notes) is none and notes.laid_over(puzzle.sheet) == reading
      for box in reading.boxes() {
        had = in_order(before.candidates(box, reading))
        expect in_order(notes.candidates(box, reading))
          == marks_after(deduction.steps[..=last], box, had)
      }
    }
  })
}
