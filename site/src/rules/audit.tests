import ./bowling { legal_frames }
import ./deal { Level, SheetId, deal }
import ./marks { mark_of }
import ./samples { line, solved_notes }
import ./sheet { Sheet, boxes_in }

fn audit_of(text: Str) -> LineAudit { audit_line(line(text), Options.of(line(text))) }

test "a total waits for its bonus rolls" {
  expect audit_of("X=17 3?").verdicts[0] == :unsettled
  expect audit_of("X=17 34").verdicts[0] == :right
  expect audit_of("X=17 35").verdicts[0] == :wrong
}

test "a total that's out of reach is wrong at once" {
  expect audit_of("X=17 8?").verdicts[0] == :wrong
  expect audit_of("X=9").verdicts[0] == :wrong
}

test "an illegal frame is the only thing that's blamed" {
  audit = audit_of("X=17 78=25")
  expect audit.illegal_frames == [1] and not audit.verdicts.has(:wrong)
}

test "lost totals are worked out forward and backward" {
  expect audit_of("?/ 34 ?? 25=40").totals[..5] == [13, 20, 33, 40, none]
  expect audit_of("?? ?? 25=40").totals[..3] == [none, 33, 40]
  expect audit_of("?? 25=7").totals[..2] == [0, 7]
}

test "the count is judged on the whole team" {
  for (texts, count, verdict) in [
    (["X", "34"], 17, Verdict.right), (["X", "34"], 18, :wrong), (["3?", "X"], 17, :unsettled),
    (["8?", "X"], 17, :wrong), (["??", "34"], 18, :wrong), (["78", "34"], 18, :unsettled),
  ] {
    sheet = Sheet { lines: texts.map(text => line(text)), counts: List.filled(10, count) }
    expect judge_count(Knowledge(sheet), 0) == verdict
  }
}

// This also checks the proof of one solution from the other side, by trying the near misses.
test "a full sheet shows a problem exactly when a frame is wrong" {
  puzzle = deal(SheetId { level: each(Level.splash, Level.flood), number: 2 }).puzzle
  solved = solved_notes(puzzle)
  for bowler in 0..puzzle.team.size {
    for at in 0..frame_count {
      for frame in legal_frames(at) {
        var notes = copy solved
        for box in boxes_in(bowler, at) { notes.write(box, mark_of(frame, at, box.ball)) }
        reading = notes.laid_over(puzzle.sheet)
        expect (Audit.of(Knowledge(reading)).problem_count() == 0) == puzzle.is_solved_by(notes)
      }
    }
  }
}
