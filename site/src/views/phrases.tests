import ../rules/bowling { legal_frames }
import ./skeptic { is_true_of, rolls_of }

// What's said of a frame when these are all the ways to bowl it that are left.
fn phrase_for(frames: [Frame], at: FrameIndex) -> Text {
  what_is_known(frames, legal_frames(at).filter(frame => not frames.has(frame)), at)
}

fn known(at: FrameIndex, is_possible: fn(Frame) -> Bool) -> Text {
  phrase_for(legal_frames(at).filter(is_possible), at)
}

expect numbers([0, 1, 2, 5, 7, 8]) == "0 to 2, 5, 7 or 8"

test "a frame is described by what pins it down" {
  expect known(0, frame => frame.first == 7) == "starts with 7"
  expect known(0, frame => frame.second == 1) == "has 1 for its second roll"
  expect known(0, frame => frame.pins() == 8) == "has 8 pins in all"
  expect known(0, frame => frame.pins() == 10) == "is a spare or a strike"
  expect known(0, frame => frame.is_open() and frame.first == 6) == "is open and starts with 6"
  expect known(9, frame => frame.is_spare() and frame.third == 7)
    == "is a spare and has 17 pins in all"
}

test "a ball that may not have been rolled isn't called a 0" {
  expect known(9, frame => frame.first == 8 and frame.third <= 1)
    == "has 8 to 11 pins in all and starts with 8"
  expect known(0, frame => frame.second == 0) == "either has 0 for its second roll, or is a strike"
}

test "one option is spelled out" {
  expect known(0, frame => frame == Frame { first: 7 }) == "is 7 then a miss"
  expect known(9, frame => frame == Frame { first: 9, second: 1, third: 10 })
    == "is 9 then a spare then a strike"
}

test "a few options with little in common are listed" {
  expect known(
    0,
    frame => frame.is_strike() or (frame.is_open() and frame.first >= 8 and frame.second != 1),
  ) == "is 8 then a miss, or 9 then a miss, or a strike"
}

test "two facts give way to a list of three options, but not of four" {
  expect known(0, frame => frame.is_open() and frame.first == 7)
    == "is 7 then a miss, or 7 then 1, or 7 then 2"
  expect known(0, frame => frame.is_open() and frame.first == 6) == "is open and starts with 6"
}

test "several cases give way to a list of five options, but not of six" {
  expect known(0, frame => frame.pins() == 3 or frame.is_strike())
    == "is a miss then 3, or 1 then 2, or 2 then 1, or 3 then a miss, or a strike"
  expect known(0, frame => frame.pins() == 4 or frame.is_strike())
    == "either has 4 pins in all, or is a strike"
}

test "many options with little in common are sorted by how they open" {
  expect known(0, frame => frame.pins() == 7 or (frame.is_spare() and frame.first == 2))
    == "either has 7 pins in all, or is a spare and starts with 2"
}

test "options that overlap are given as a bowler would give them" {
  expect known(0, frame => frame.first == 3 or frame.pins() == 3)
    == "either has 3 pins in all, or starts with 3"
  expect known(9, frame => frame.first >= 9 or frame.pins() == 8)
    == "either has 8 pins in all, or starts with 9, or is a strike"
  expect known(0, frame => frame.first is 8 | 9 or frame.pins() == 7)
    == "either has 7 pins in all, or starts with 8 or 9"
}

test "a few options that fit no pattern are spelled out beside those that do" {
  expect known(0, frame => frame.pins() == 4 or 2 * frame.first + frame.second == 3)
    == "either has 4 pins in all, or is a miss then 3, or is 1 then 1"
  expect known(0, frame => frame.is_spare() or 2 * frame.first + frame.second == 16)
    == "either is 7 then 2, or is 8 then a miss, or is a spare"
}

// What's said of these options, if it's false of any of them or true of any other frame.
fn wrong_phrase(frames: [Frame], at: FrameIndex) -> Text? {
  // A hint doesn't mention a frame of which nothing is known.
  if frames.size == legal_frames(at).size { return none }

  phrase = phrase_for(frames, at)
  is_exact =
    legal_frames(at).all(frame => is_true_of(phrase, rolls_of(frame, at + 1)) == frames.has(frame))
  if is_exact { none } else { phrase }
}

// The numbers that marks and sums can tell of a frame.
fn measures(frame: Frame) -> List<Int> {
  [frame.first, frame.second, frame.third, frame.first + frame.second, frame.pins()]
}

test "what's said of the frames that share a number is true of just those" {
  at = each(0, 9)
  measure = each(0..5)
  legal = legal_frames(at)
  for low in 0..=30 {
    for high in low..=low + 2 {
      frames = legal.filter(frame => low <= measures(frame)[measure] <= high)
      if not frames.is_empty() { expect wrong_phrase(frames, at) is none }
    }
  }
}

test "what's said of any options is true of just those" (
  first_pick: u8,
  picks: List<u8>,
  is_last: Bool,
) {
  at = if is_last { 9 } else { 0 }
  legal = legal_frames(at)
  frames = Set.of((picks + [first_pick]).map(pick => legal[Int(pick) % legal.size])).keys()
  expect wrong_phrase(frames, at) is none
}

// A way to score fixes a number or two, so these are shaped like what sums leave.
test "what's said of the options that several ways to score leave is true of just those" (
  first_way: (u8, u8),
  ways: List<(u8, u8)>,
  is_last: Bool,
) {
  at = if is_last { 9 } else { 0 }
  legal = legal_frames(at)
  frames = legal.filter(frame => (ways + [first_way]).any(((measure, pick)) => {
    measures(frame)[measure % 5] == measures(legal[Int(pick) % legal.size])[measure % 5]
  }))

  expect wrong_phrase(frames, at) is none
}
