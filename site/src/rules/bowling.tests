import ./samples { game }

fn totals(text: Str) -> List<Int> {
  bowled = game(text)
  List.filled_by(10, at => bowled.total(at))
}

test "well-known games have their well-known totals" {
  expect totals("X 7/ 9- X -8 8/ -6 X X X81") == [20, 39, 48, 66, 74, 84, 90, 120, 148, 167]
  expect totals("X X X X X X X X X XXX") == [30, 60, 90, 120, 150, 180, 210, 240, 270, 300]
  expect totals("5/ 5/ 5/ 5/ 5/ 5/ 5/ 5/ 5/ 5/5").last() == 150
  expect totals("-- -- -- -- -- -- -- -- -- --").last() == 0
}

test "a spare after a gutter ball earns one roll, not two" {
  expect totals("-/ 34 -- -- -- -- -- -- -- --")[..2] == [13, 20]
}

test "the ninth frame's bonus stops short of the last frame's third roll" {
  expect totals("-- -- -- -- -- -- -- -- X 3/7")[8..] == [20, 37]
}

test "there are 66 ways to bowl a frame, and 241 to bowl the last" {
  expect legal_frames(0).size == 66 and legal_frames(8).size == 66
  expect legal_frames(9).size == 241
}

test "a game is refused if it's short, or if an open last frame has a third roll" {
  nine = List.filled(9, Frame { first: 3 })
  expect Game.of(nine) is none
  expect Game.of(nine + [Frame { first: 3, second: 6, third: 1 }]) is none
  expect Game.of(nine + [Frame { first: 3, second: 7, third: 1 }]) is not none
}
