import ./samples { box_at, line_text, sheet_of }

fn reading(notes: Notes, text: Str) -> Text {
  line_text(notes.laid_over(sheet_of([text])).lines[0])
}

test "a strike closes its frame, and ink in the second box waits for a change of mind" {
  var notes = Notes {}
  notes.write(box_at(0, 1), :spare)
  notes.write(box_at(0, 0), :strike)
  expect reading(notes, "??").starts_with("X ??")
  notes.write(box_at(0, 0), :pins(4))
  expect reading(notes, "??").starts_with("4/ ??")
}

test "the last frame's third box closes only once the frame is known to be open" {
  var notes = Notes {}
  notes.write(box_at(9, 1), :pins(3))
  expect reading(notes, "??").ends_with(" ?3?")
  notes.write(box_at(9, 0), :strike)
  expect reading(notes, "??").ends_with(" X3?")
  notes.write(box_at(9, 0), :pins(5))
  expect reading(notes, "??").ends_with(" 53")
}

test "pencil marks keep their order, and outlast the ink over them" {
  var notes = Notes {}
  for mark in [Mark.strike, :pins(7), :pins(2), :pins(7)] {
    notes.toggle_pencil(box_at(0, 0), mark, sheet_of(["??"]))
  }

  notes.write(box_at(0, 0), :pins(2))
  notes.rub_out(box_at(0, 0))
  expect notes.at(box_at(0, 0)) == Note { pencil: [:pins(2), :strike] }
  notes.rub_out(box_at(0, 0))
  expect notes == Notes {}
}

test "penciling a candidate under ink brings it back, and doesn't take it out" {
  var notes = Notes {}
  notes.toggle_pencil(box_at(0, 0), :pins(7), sheet_of(["??"]))
  notes.write(box_at(0, 0), :pins(2))
  notes.toggle_pencil(box_at(0, 0), :pins(7), sheet_of(["??"]))
  expect notes.at(box_at(0, 0)) == Note { pencil: [:pins(7)] }
}

test "pencil marks don't count under ink, or in a box that ink has closed" {
  sheet = sheet_of(["??"])
  var notes = Notes {}
  for ball in 0..2 { notes.toggle_pencil(box_at(0, ball), :pins(7), sheet) }
  expect notes.candidates(box_at(0, 1), sheet) == [:pins(7)]
  notes.write(box_at(0, 0), :strike)
  for ball in 0..2 {
    expect notes.candidates(box_at(0, ball), notes.laid_over(sheet)) == []
  }
}

test "a 3 after a 7 is a spare" {
  sheet = sheet_of(["7? ??"])
  expect as_scored(:pins(3), box_at(0, 1), sheet) == :spare
  expect as_scored(:pins(2), box_at(0, 1), sheet) == :pins(2)
  expect as_scored(:pins(3), box_at(1, 0), sheet) == :pins(3)
}

test "every mark of every legal frame can be written in its box" {
  at = each(0, 9)
  for frame in bowling.legal_frames(at) {
    for ball in 0..3 {
      mark = marks.mark_of(frame, at, ball)
      expect mark == :unused or (all_marks.has(mark) and can_hold(box_at(at, ball), mark))
    }
  }
}

test "a box takes no mark that a legal frame couldn't have there" {
  at = each(0..10)
  for ball in 0..marks.box_count(at) {
    possible = bowling.legal_frames(at).map(frame => marks.mark_of(frame, at, ball))
    expect all_marks.all(mark => can_hold(box_at(at, ball), mark) == possible.has(mark))
  }
}
