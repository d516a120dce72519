import ./samples { game }

fn dry_sheet() -> Sheet {
  Sheet.of([game("X 7/ 9- X -8 8/ -6 X X X81"), game("45 X 3/ 81 9/ X 62 7- 9/ 72")])
}

test "the machine counts the pins that fell, with the extra rolls and without any bonus" {
  expect dry_sheet().counts == [19, 20, 19, 19, 18, 20, 14, 17, 20, 28]
}

test "a line has 21 boxes" { expect dry_sheet().boxes().size == 42 }

test "erasing a spot leaves its neighbors" {
  var sheet = dry_sheet()
  sheet.erase(:roll(Box { bowler: 0, frame: 1, ball: 0 }))
  sheet.erase(:total(0, 1))
  expect sheet.lines[0].cells[1] == Cell { marks: [none, :spare, :unused], total: none }
  expect List.filled_by(4, end => sheet.lines[0].total_before(end)) == [0, 20, none, 48]
}

test "a spare's mark alone doesn't say how the pins split" {
  cell = Cell { marks: [none, :spare, none], total: none }
  expect bowling.legal_frames(0).count(frame => cell.matches(frame, 0)) == 10
}
