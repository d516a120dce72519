import ./samples { line }

test "one mark can settle its neighbor" {
  options = Options.of(line("?9 X? 9? ?/"))
  expect options.settled_mark(0, 0) == Mark.pins(0)
  expect options.settled_mark(1, 1) == Mark.unused
  expect options.settled_mark(2, 1) is none and options.settled_mark(3, 0) is none
}

test "marks that no frame could have leave no options" {
  expect Options.of(line("78")).frames[0].is_empty()
  expect Options.of(line("73")).frames[0].is_empty()
}
