import ../rules/bowling { legal_frames }

fn known(at: FrameIndex, is_possible: fn(Frame) -> Bool) -> Text {
  what_is_known(legal_frames(at).filter(is_possible), at)
}

expect numbers([0, 1, 2, 5, 7, 8]) == "0 to 2, 5, 7 or 8"

test "a frame is described by what pins it down" {
  expect known(0, frame => frame.first == 7) == "starts with 7"
  expect known(0, frame => frame.second == 1) == "has 1 for its second roll"
  expect known(0, frame => frame.pins() == 8) == "has 8 pins in all"
  expect known(0, frame => frame.pins() == 10) == "is a spare or a strike"
  expect known(0, frame => frame.is_open() and frame.first == 6) == "is open and starts with 6"
  expect known(9, frame => frame.is_spare() and frame.third == 7)
    == "is a spare and has 17 pins in all"
}

test "one option is spelled out" {
  expect known(0, frame => frame == Frame { first: 7 }) == "is 7 then a miss"
  expect known(9, frame => frame == Frame { first: 9, second: 1, third: 10 })
    == "is 9 then a spare then a strike"
}

test "a few options with little in common are listed" {
  expect known(
    0,
    frame => frame.is_strike() or (frame.is_open() and frame.first >= 8 and frame.second != 1),
  ) == "is 8 then a miss, or 9 then a miss, or a strike"
}

test "many options with little in common are sorted by how they open" {
  expect known(0, frame => frame.pins() == 7 or (frame.is_spare() and frame.first == 2))
    == "either has 7 pins in all, or is a spare and starts with 2"
}
