import ./samples { line_text }
import ./sheet { Box }

fn lines_of(level: Level, number: SheetNumber) -> List<Text> {
  deal(SheetId { level, number }).puzzle.sheet.lines.map(line_text)
}

// Saved work and shared links name a sheet by its number alone.
test "a numbered sheet never changes" {
  expect lines_of(:splash, 1) == [
    "7?=7 3? ??=46 ?1=55 X 9?=83 3?=96 ??=114 ??=133 ???=150",
    "6?=20 ??=50 ??=70 ??=84 ??=88 ?-=95 6?=102 8?=113 ??=132 ???",
  ]
  expect lines_of(:spill, 1)[2] == "4? ??=35 ?? ??=74 ?? ??=114 5?=133 ??=151 ??=159 ?8?"
  expect lines_of(:flood, 1)[3] == "??=26 ?? ??=54 ?2 9?=69 7? ?? 6?=127 ?? ???"
}

test "each level deals a team whose rolls are mostly gone" {
  level = each(Level.splash, Level.spill, Level.flood)
  for number in [1, 2, 3, 4, 5, 6, 999_999] {
    dealt = deal(SheetId { level, number })
    sheet = dealt.puzzle.sheet
    expect sheet.lines.size == level.bowlers and Set.of(dealt.names).size == level.bowlers
    expect 2 * sheet.boxes().count(box => sheet.mark(box) is none) > sheet.boxes().size
  }
}

test "a dry empty box never gives away the roll before it" {
  for number in 1..=20 {
    sheet = deal(SheetId { level: :splash, number }).puzzle.sheet
    for box in sheet.boxes() {
      if sheet.mark(box) != Mark.unused { continue }
      expect sheet.mark(Box { ..box, ball: box.ball - 1 }) is not none
    }
  }
}

test "a sheet's name reads back" (id: SheetId) { expect SheetId.parse(id.text()) == id }

test "a name that isn't a sheet's is refused" {
  for text in [
    "", "spill", "spill-", "spill-0", "spill--1", "spill-1000000", "soup-1", "spill-1x",
  ] {
    expect SheetId.parse(text) is none
  }
}
