import random
import ./bowlers { bowl_game }
import ./bowling { legal_frames }
import ./deal { Level, SheetId, deal }
import ./marks { mark_of }
import ./samples { line, sheet_of }
import ./sheet { Place, Sheet, boxes_in }
import ./solving { solved_notes }

fn audit_of(text: Str) -> LineAudit { audit_line(line(text), Options.of(line(text))) }

test "a total waits for its bonus rolls" {
  expect audit_of("X=17 3?").verdicts[0] == :unsettled
  expect audit_of("X=17 34").verdicts[0] == :right
  expect audit_of("X=17 35").verdicts[0] == :wrong
}

test "a total that's out of reach is wrong at once" {
  expect audit_of("X=17 8?").verdicts[0] == :wrong
  expect audit_of("X=9").verdicts[0] == :wrong
}

test "an illegal frame is the only thing that's blamed" {
  audit = audit_of("X=17 78=25")
  expect audit.illegal_frames == [1] and not audit.verdicts.has(:wrong)
}

test "the rest of a line is judged as if an illegal frame were blank" (seed: Int, at: FrameIndex) {
  var rng = random.new(seed)
  var blank = copy Sheet.of([bowl_game(edit rng)]).lines[0]
  for edit cell in blank.cells {
    for edit mark in cell.marks {
      if rng.chance(0.2) { mark = none }
    }

    cell.total = if rng.chance(0.4) { none } else { cell.total.map(total => total + rng.below(2)) }
  }

  blank.cells[at].marks = [none, none, none]
  var illegal = copy blank
  illegal.cells[at].marks = [:pins(7), :pins(8), none]

  // The total that the illegal frame is part of has no verdict.
  var expected = audit_line(blank, Options.of(blank))
  expected.illegal_frames = [at]
  if spans.span_holding(blank, at) is some(span) { expected.verdicts[span.end - 1] = :unsettled }
  expect audit_line(illegal, Options.of(illegal)) == expected
}

test "lost totals are worked out forward and backward" {
  expect audit_of("?/ 34 ?? 25=40").totals[..5] == [13, 20, 33, 40, none]
  expect audit_of("?? ?? 25=40").totals[..3] == [none, 33, 40]
  expect audit_of("?? 25=7").totals[..2] == [0, 7]
}

test "the count is judged on the whole team" {
  for (texts, count, verdict) in [
    (["X", "34"], 17, Verdict.right), (["X", "34"], 18, :wrong), (["3?", "X"], 17, :unsettled),
    (["8?", "X"], 17, :wrong), (["??", "34"], 18, :wrong), (["78", "34"], 18, :unsettled),
  ] {
    expect judge_count(Knowledge(sheet_of(texts, count)), 0) == verdict
  }
}

// This also checks the proof of one solution from the other side, by trying the near misses.
test "a full sheet shows a problem exactly when a frame is wrong" {
  puzzle = deal(SheetId { level: each(Level.splash, Level.flood), number: 2 }).puzzle
  solved = solved_notes(puzzle)
  for bowler in 0..puzzle.team.size {
    for at in 0..frame_count {
      for frame in legal_frames(at) {
        var notes = copy solved
        for box in boxes_in(Place { bowler, frame: at }) {
          notes.write(box, mark_of(frame, at, box.ball))
        }

        reading = notes.laid_over(puzzle.sheet)
        expect (Audit.of(Knowledge(reading)).problem_count() == 0) == puzzle.is_solved_by(notes)
      }
    }
  }
}
