// Makes up a league night: a team, its bowlers and their games.
import random { Rng }
import ./bowling { Frame, FrameIndex, Game, Pins, frame_count, last_frame }

const team_names: List<Text> = [
  "The Gutter Queens", "Split Decision", "The Alley Cats", "Spare Parts", "Lane Rangers",
  "The Pin Pals", "Turkey Club", "Rolling Scones", "Bowl Weevils", "The Kingpins",
  "Three Fingers In", "Rented Shoes",
]

// No two begin with the same letter, so they're easy to tell apart in a hint.
const bowler_names: List<Text> = [
  "Ada", "Bud", "Cleo", "Dot", "Earl", "Fay", "Gus", "Hal", "Ida", "June", "Kit", "Lou", "Mae",
  "Ned", "Opal", "Pip", "Roy", "Sal", "Tess", "Vic", "Walt", "Zeke",
]

pub fn pick_team_name(edit rng: Rng) -> Text { team_names[rng.below(team_names.size)] }

pub fn pick_names(edit rng: Rng, count: Size) -> List<Text> { rng.sample(bowler_names, count) }

// How likely each number of pins is, from 0 to 10, for a ball at a full rack.
const full_rack_odds: List<F64> = [1.5, 1.0, 2.0, 4.0, 5.0, 8.0, 11.0, 14.0, 15.0, 14.0, 27.0]
const spare_chance = 0.5

fn roll_at_full_rack(edit rng: Rng) -> Pins {
  rng.weighted(full_rack_odds) else panic("the odds are positive")
}

// Rolls at the pins that the ball before has left, or at a new rack if it left none.
fn roll_after(edit rng: Rng, fallen: Pins) -> Pins {
  if fallen == 10 { return roll_at_full_rack(edit rng) }
  if rng.chance(spare_chance) { 10 - fallen } else { rng.below(10 - fallen) }
}

fn bowl_frame(edit rng: Rng, at: FrameIndex) -> Frame {
  claim result.is_legal(at)

  first = roll_at_full_rack(edit rng)
  if first == 10 and at < last_frame { return Frame { first } }
  second = roll_after(edit rng, first)
  if at < last_frame or first + second < 10 { return Frame { first, second } }
  Frame { first, second, third: roll_after(edit rng, if first == 10 { second } else { 10 }) }
}

pub fn bowl_game(edit rng: Rng) -> Game {
  frames = List.filled_by(frame_count, at => bowl_frame(edit rng, at))
  Game.of(frames) else panic("each frame is legal")
}
