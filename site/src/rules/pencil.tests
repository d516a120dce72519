import ./notes { all_marks }
import ./samples { line }

fn box(frame: FrameIndex, ball: Int) -> Box { Box { bowler: 0, frame, ball } }

fn sheet_of(text: Str) -> Sheet { Sheet { lines: [line(text)], counts: List.filled(10, 0) } }

fn symbols(marks: [Mark]) -> Text { marks.map(mark => mark.symbol()).join("").replace("–", "-") }

// Fills in a last frame that has these dry marks, and gives each box's pencil marks.
fn filled_tenth(dry: Str) -> Text {
  sheet = sheet_of("{"?? ".repeat(9)}{dry}")
  var notes = Notes {}
  expect fill_in(edit notes, 0, 9, sheet) == :filled
  List.filled_by(3, ball => symbols(notes.candidates(box(9, ball), sheet))).join("|")
}

test filled_tenth {
  "8??" => "|-1/|-123456789X"
  "X??" => "|-123456789X|-123456789/X"
  "X8?" => "||-1/"
  "?8?" => "-1X||-1/"
  "??/" => "X|-123456789|"
  "??8" => "-123456789X|-1/X|"
  "?/?" => "-123456789||-123456789X"
}

test "a box keeps just the pencil marks that could go there, or all of them if none could" {
  (penciled, kept) = each(([0, 5, 9], "-"), ([2, 3, 10], "//"), ([4, 9], "49"))
  outcome: FillOutcome = if kept == "49" { :pencil_does_not_fit } else { :filled }
  sheet = sheet_of("8?")
  var notes = Notes {}
  for i in penciled { notes.toggle_pencil(box(0, 1), all_marks[i], sheet_of("??")) }
  expect fill_in(edit notes, 0, 0, sheet) == outcome
  expect symbols(notes.candidates(box(0, 1), sheet)) == kept
}

test "pencil marks under ink, or in a closed box, are left for a change of mind" {
  sheet = sheet_of("??")
  var notes = Notes {}
  for ball in 0..2 { notes.toggle_pencil(box(0, ball), :pins(9), sheet) }
  notes.write(box(0, 0), :strike)
  before = copy notes
  expect fill_in(edit notes, 0, 0, before.laid_over(sheet)) == :filled
  expect notes == before
}
