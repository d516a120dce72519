// Makes the sheet that has a given level and number. It's the same one for everybody.
import json { Json }
import random { Rng }
import ./bowlers { bowl_game, pick_names, pick_team_name }
import ./bowling { frame_count }
import ./marks { Mark }
import ./puzzle { Puzzle }
import ./sheet { Sheet, Spot }

// `most_ways` limits how many ways any sum that's needed can be made in, and `most_lost_totals`
// how many of the team's totals are washed away.
pub table Level | label: Str | bowlers: Size | most_ways: Int | most_lost_totals: Int {
  splash        | "Splash"   | 2             | 2              | 3
  spill         | "Spill"    | 3             | 2              | 9
  flood         | "Flood"    | 4             | 4              | 40
}

pub Level is Json

pub type SheetNumber = Int where 1 <= it <= 999_999

pub data SheetId { level: Level, number: SheetNumber }
pub SheetId is Json

// As it's written in an address, such as "spill-12".
pub fn SheetId.text(self) -> Text { "{@level.name}-{@number}" }

// As it's written in a sentence, such as "Spill 12".
pub fn SheetId.title(self) -> Text { "{@level.label} {@number}" }

pub fn SheetId.parse(text: Str) -> SheetId? {
  (level, number) = text.cut('-')
  SheetId {
    level: try Level.from_name(level.lower_ascii()),
    number: try SheetNumber.of(try (try number).to_int()),
  }
}

pub data Deal { id: SheetId, team_name: Text, names: List<Text>, puzzle: Puzzle }

pub fn deal(id: SheetId) -> Deal {
  claim result.id == id
  claim is_mostly_erased(result.puzzle.sheet)

  var rng = random.stream(id.number, Int(id.level))
  team_name = pick_team_name(edit rng)
  names = pick_names(edit rng, id.level.bowlers)
  loop {
    puzzle = spill(edit rng, id.level)
    if is_mostly_erased(puzzle.sheet) { return Deal { id, team_name, names, puzzle } }
  }
}

// Whether more than half of the sheet's rolls and totals are gone.
fn is_mostly_erased(sheet: Sheet) -> Bool {
  boxes = sheet.boxes()
  lost_rolls = boxes.count(box => sheet.mark(box) is none)
  lost_totals = sheet.lines.sum(line => line.cells.count(cell => cell.total is none))
  2 * (lost_rolls + lost_totals) > boxes.size + frame_count * sheet.lines.size
}

// The rolls go before the totals, so that it's the bonuses that carry the puzzle.
fn spill(edit rng: Rng, level: Level) -> Puzzle {
  var puzzle = Puzzle(List.filled_by(level.bowlers, _ => bowl_game(edit rng)))
  var rolls = roll_spots(puzzle.sheet), totals = total_spots(puzzle.sheet)
  rng.shuffle(edit rolls)
  rng.shuffle(edit totals)
  for spots in rolls { puzzle.erase(spots, level.most_ways) }

  var lost_totals = 0
  for spot in totals {
    if lost_totals == level.most_lost_totals { break }
    if puzzle.erase([spot], level.most_ways) { lost_totals += 1 }
  }

  puzzle
}

// Groups the boxes that are erased together. An unused box goes with the roll before it, since it
// would give that roll away if it stayed dry.
fn roll_spots(sheet: Sheet) -> List<List<Spot>> {
  var groups = List<List<Spot>>()
  for box in sheet.boxes() {
    if sheet.mark(box) == Mark.unused {
      groups[groups.size - 1].push(:roll(box))
    } else {
      groups.push([:roll(box)])
    }
  }

  groups
}

fn total_spots(sheet: Sheet) -> List<Spot> {
  List.filled_by(sheet.lines.size * frame_count, n => Spot.total(n / frame_count, n % frame_count))
}
