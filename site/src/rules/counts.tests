import ./samples { line }

test "teammates whose pins are known leave an exact number" {
  lines = [line("X"), line("?/"), line("??"), line("34")].map(Options.of)
  expect pins_left(lines, 2, 0, 35) == Range { low: 8, high: 8 }
}

test "a teammate who began with 7 leaves a range" {
  lines = [line("??"), line("7?")].map(Options.of)
  expect pins_left(lines, 0, 0, 16) == Range { low: 6, high: 9 }
}
