expect written(Frame { first: 10 }, 0) == "X"
expect written(Frame { first: 0, second: 10 }, 0) == "–/"
expect written(Frame { first: 7, second: 0 }, 0) == "7–"

test "the pins are set up again in the last frame" {
  expect written(Frame { first: 10, second: 10, third: 10 }, 9) == "XXX"
  expect written(Frame { first: 10, second: 0, third: 10 }, 9) == "X–/"
  expect written(Frame { first: 10, second: 10, third: 0 }, 9) == "XX–"
  expect written(Frame { first: 4, second: 6, third: 4 }, 9) == "4/4"
  expect written(Frame { first: 4, second: 6, third: 10 }, 9) == "4/X"
  expect written(Frame { first: 4, second: 5 }, 9) == "45"
}
