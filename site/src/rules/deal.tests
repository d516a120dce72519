import codec
import sha256
import ./samples { line_text }
import ./sheet { Box }

fn lines_of(level: Level, number: SheetNumber) -> List<Text> {
  deal(SheetId { level, number }).puzzle.sheet.lines.map(line_text)
}

// Saved work and shared links name a sheet by its number alone.
test "a numbered sheet never changes" {
  expect lines_of(:splash, 1) == [
    "7?=7 3? ??=46 ?1=55 X 9?=83 3?=96 ??=114 ??=133 ???=150",
    "6?=20 ??=50 ??=70 ??=84 ??=88 ?-=95 6?=102 8?=113 ??=132 ???",
  ]
  expect lines_of(:spill, 1) == [
    "8?=8 ??=28 5?=48 ?? ?- ?-=76 6?=85 7? 6?=112 ???=130",
    "5?=20 ?? 6?=44 2?=61 ?? ??=85 5?=91 9?=109 ??=127 ???=138",
    "4? ??=35 ?? ??=74 ?? ??=114 5?=133 ??=151 ??=159 ?8?",
  ]
  expect lines_of(:flood, 1) == [
    "?- 9?=21 ?? ?? ?1 8? X 7?=77 X 7??=101",
    "?? 8?=38 ??=51 ??=57 6? 4? ?? 5? ?? ?2=120",
    "8?=13 ??=29 ??=46 ?? ?? 8?=106 ?? 6? 9?=146 ???=155",
    "??=26 ?? ??=54 ?2 9?=69 7? ?? 6?=127 ?? ???",
  ]
  expect lines_of(:splash, 999_999) == [
    "9?=18 ?? 6?=35 6?=48 ??=66 ??=75 ?4=84 6?=93 2? ?8?=131",
    "9?=16 ??=31 ??=47 ??=53 ??=73 8?=90 ??=104 ??=112 9?=128 ???",
  ]
}

// All that a player sees of a sheet, and its answers.
fn whole_text(dealt: Deal) -> Text {
  soggy = dealt.puzzle.sheet
  lines = (soggy.lines + Sheet.of(dealt.puzzle.team).lines).map(line_text)
  counts = soggy.counts.map(count => "{count}")
  "{dealt.team_name}\n{dealt.names.join(" ")}\n{lines.join("\n")}\n{counts.join(" ")}\n"
}

// The first sheets are the most played, and the rest reach every digit of the largest number.
const pinned_numbers: List<SheetNumber> = List.filled_by(40, i => i + 1)
  + [99, 100, 256, 999, 1000, 1001, 4097, 12_345, 65_536, 100_000, 524_289, 999_998, 999_999]

fn fingerprint(level: Level) -> Text {
  texts = pinned_numbers.map(number => whole_text(deal(SheetId { level, number })))
  codec.hex(sha256.sha256(texts.join(""))[..8])
}

// A failure here means that people's saved work would land on other sheets. Don't paste in the new
// fingerprint: give the new dealing new names.
test fingerprint {
  :splash => "3a55df98ec87c9b2"
  :spill  => "5e72983145fa0281"
  :flood  => "4dd5dfef2070cb00"
}

test "each level deals a team whose rolls are mostly gone" {
  level = each(Level.splash, Level.spill, Level.flood)
  for number in [1, 2, 3, 4, 5, 6, 999_999] {
    dealt = deal(SheetId { level, number })
    sheet = dealt.puzzle.sheet
    expect sheet.lines.size == level.bowlers and Set.of(dealt.names).size == level.bowlers
    expect 2 * sheet.boxes().count(box => sheet.mark(box) is none) > sheet.boxes().size
  }
}

test "a dry empty box never gives away the roll before it" {
  for number in 1..=20 {
    sheet = deal(SheetId { level: :splash, number }).puzzle.sheet
    for box in sheet.boxes() {
      if sheet.mark(box) != Mark.unused { continue }
      expect sheet.mark(Box { ..box, ball: box.ball - 1 }) is not none
    }
  }
}

test "a sheet's name reads back" (id: SheetId) { expect SheetId.parse(id.text()) == id }

test "a name that isn't a sheet's is refused" {
  for text in [
    "", "spill", "spill-", "spill-0", "spill--1", "spill-1000000", "soup-1", "spill-1x",
  ] {
    expect SheetId.parse(text) is none
  }
}

test "a sheet's name reads back in any mix of capitals" (id: SheetId, capitals: u8) {
  var name = ""
  for i, letter in id.text().bytes {
    name.add(
      if (Int(capitals) >> i) % 2 == 1 { "{Char(letter)}".upper_ascii() } else { "{Char(letter)}" }
    )
  }

  expect SheetId.parse(name) == id
}
