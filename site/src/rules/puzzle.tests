import ./samples { game }

fn roll(bowler: Size, frame: Int, ball: Int) -> Spot { :roll(Box { bowler, frame, ball }) }

fn dry_puzzle() -> Puzzle {
  Puzzle([game("X 7/ 9- X -8 8/ -6 X X X81"), game("45 X 3/ 81 9/ X 62 7- 9/ 72")])
}

test "both rolls of a frame can go if a spare's bonus tells how they split" {
  var puzzle = dry_puzzle()
  expect puzzle.erase([roll(0, 2, 0), roll(0, 2, 1)], 3)
  expect puzzle.sheet.lines[0].cells[2].marks[..2] == [none, none]
}

test "a strike's bonus only gives the sum, so one of the two rolls has to stay" {
  var puzzle = dry_puzzle()
  expect puzzle.erase([roll(0, 4, 0)], 3)
  expect not puzzle.erase([roll(0, 4, 1)], 99)
}

test "two strikes in a row do tell the next roll" {
  var puzzle = dry_puzzle()
  expect puzzle.erase(
    [roll(0, 7, 0), roll(0, 8, 0), roll(0, 9, 0), roll(0, 9, 1), roll(0, 9, 2)],
    3,
  )
}

test "the machine's count stands in for a total, but only for one bowler" {
  var puzzle = dry_puzzle()
  expect puzzle.erase([roll(0, 9, 2), :total(0, 9), :total(1, 9)], 3)
  expect not puzzle.erase([roll(1, 9, 1)], 99)
}
