import random
import ./bowling { FrameIndex, legal_frames }
import ./marks { written }
import ./notes { Note, all_marks, can_hold }
import ./samples { box_at, hyphenated, sheet_of, symbols }

fn place_at(frame: FrameIndex) -> Place { Place { bowler: 0, frame } }

// Fills in a last frame that has these dry marks, and gives each box's pencil marks.
fn filled_tenth(dry: Str) -> Text {
  sheet = sheet_of(["{"?? ".repeat(9)}{dry}"])
  var notes = Notes {}
  expect fill_in(edit notes, place_at(9), sheet) == :filled
  List.filled_by(3, ball => symbols(notes.candidates(box_at(9, ball), sheet))).join("|")
}

test filled_tenth {
  "8??" => "|-1/|-123456789X"
  "X??" => "|-123456789X|-123456789/X"
  "X8?" => "||-1/"
  "?8?" => "-1X||-1/"
  "??/" => "X|-123456789|"
  "??8" => "-123456789X|-1/X|"
  "?/?" => "-123456789||-123456789X"
}

test "a box keeps just the pencil marks that could go there, or all of them if none could" {
  (penciled, kept) = each(([0, 5, 9], "-"), ([2, 3, 10], "//"), ([4, 9], "49"))
  outcome: FillOutcome = if kept == "49" { :pencil_does_not_fit } else { :filled }
  sheet = sheet_of(["8?"])
  var notes = Notes {}
  for i in penciled {
    notes.toggle_pencil(box_at(0, 1), all_marks[i], sheet_of(["??"]))
  }

  expect fill_in(edit notes, place_at(0), sheet) == outcome
  expect symbols(notes.candidates(box_at(0, 1), sheet)) == kept
}

test "pencil marks under ink, or in a closed box, are left for a change of mind" {
  sheet = sheet_of(["??"])
  var notes = Notes {}
  for ball in 0..2 { notes.toggle_pencil(box_at(0, ball), :pins(9), sheet) }
  notes.write(box_at(0, 0), :strike)
  before = copy notes
  expect fill_in(edit notes, place_at(0), before.laid_over(sheet)) == :filled
  expect notes == before
}

// The pencil marks in a frame as they were typed, such as "78|-12/".
fn typed(notes: Notes, at: FrameIndex) -> Text {
  boxes_in(place_at(at)).map(box => symbols(notes.at(box).pencil)).join("|")
}

// Fills in a frame that has these dry marks and pencil marks. Gives its pencil marks, or why not.
fn after_fill_in(dry: Str, penciled: Str) -> Text {
  at = if dry.size == 3 { 9 } else { 0 }
  sheet = sheet_of(["{"?? ".repeat(at)}{dry}"])
  var notes = Notes {}
  for ball, keys in penciled.split('|').list() {
    notes.boxes[box_at(at, ball)] = Note {
      pencil: all_marks.filter(mark => keys.contains(symbols([mark]))),
    }
  }

  reading = notes.laid_over(sheet)
  outcome = fill_in(edit notes, place_at(at), reading)
  if outcome == :filled { typed(notes, at) } else { outcome.name }
}

test after_fill_in {
  // Pencil marks don't say that a ball was rolled, and stay where none could be.
  "??", "|4"       => "-12345X|4"
  "??", "8X|5"     => "X|5"
  "??", "X|"       => "X|"
  "???", "5|3|4"   => "5|3|4"
  "???", "5|3/|/"  => "5|3|/"
  "???", "5|3|"    => "5|3|"

  // The last frame's third box reaches back to its first, and its first on to its third.
  "???", "9X|8/|5" => "9|/|5"
  "???", "9X|58|4" => "X|5|4"
  "???", "|X|"     => "X|X|-123456789X"
  "?8?", "1||"     => "1||"

  // A number is a spare after a roll that's written, but not after one that's penciled.
  "6?", "|45"      => "|4"
  "??", "6|4"      => "pencil_does_not_fit"
  "?6?", "5X||4"   => "X||4"
  "???", "X|6|4"   => "pencil_does_not_fit"

  // A frame that can't be bowled comes before pencil marks that don't fit.
  "?/?", "X||"     => "pencil_does_not_fit"
  "?88", "9||"     => "cannot_be_bowled"
}

// The same job, done on the frames as a scorer writes them, such as "7/" or "X".
fn by_hand(ways: [Text], dry: Str, penciled: [Text]) -> Text {
  var left = ways.list()
  for ball, symbol in dry.bytes {
    if symbol != '?' { left.retain(way => way.bytes.get(ball) == symbol) }
  }

  if left.is_empty() { return "cannot_be_bowled" }
  for ball, keys in penciled {
    if dry[ball] != '?' or keys.is_empty() { continue }
    left.retain(
      way => way.size <= ball or keys.bytes.any(key => as_read(key, ball, dry) == way[ball])
    )
  }

  if left.is_empty() { return "pencil_does_not_fit" }
  var boxes = penciled.list()
  for ball, keys in penciled {
    kept = if keys.is_empty() {
      "-123456789/X".bytes.filter(key => left.any(way => way.bytes.get(ball) == key))
    } else {
      keys.bytes.filter(key => left.any(way => way.bytes.get(ball) == as_read(key, ball, dry)))
    }

    if dry[ball] == '?' and not kept.is_empty() { boxes[ball] = kept.utf8_lossy() }
  }

  boxes.join("|")
}

fn as_read(key: u8, ball: Int, dry: Str) -> u8 {
  fallen = dry.bytes.get(ball - 1)?.to_digit(10) else return key
  if key.to_digit(10) == 10 - fallen { '/' } else { key }
}

test "Fill in agrees with doing it by hand, and a second press changes nothing" (seed: u16) {
  at = each(0, 9)
  ways = legal_frames(at).map(frame => hyphenated(written(frame, at)))
  var rng = random.new(seed)
  for _ in 0..20 {
    var dry = "", penciled = List<Text>()
    for box in boxes_in(place_at(at)) {
      keys = all_marks.filter(mark => can_hold(box, mark))
      dry.add(if rng.chance(0.25) { symbols([keys[rng.below(keys.size)]]) } else { "?" })
      share = [0.0, 0.15, 0.5][rng.below(3)]
      penciled.push(symbols(keys.filter(_ => rng.chance(share))))
    }

    filled = after_fill_in(dry, penciled.join("|"))
    expect filled == by_hand(ways, dry, penciled)
    if filled.has('|') { expect after_fill_in(dry, filled) == filled }
  }
}
