import random
import ./bowlers { bowl_game }
import ./samples { line }
import ./sheet { Sheet }

fn tally(text: Str) -> Tally { Tally.of(Options.of(line(text)), 0) }

test "a sum has a gap for each roll that isn't known" {
  expect tally("7?") == Tally { kind: :unknown, terms: [7, none] }
  expect tally("?/ 4?").terms == [10, 4]
  expect tally("X ??").terms == [10, none, none] and tally("X ??").bonus.size == 1
  expect tally("X 4/").terms == [10, 4, 6]
}

test "a double reaches two frames ahead" {
  expect tally("X X 3?").bonus == [Roll { frame: 1, ball: 0 }, Roll { frame: 2, ball: 0 }]
}

test "on a dry sheet, the terms add up to the score" (seed: Int) {
  var rng = random.new(seed)
  game = bowl_game(edit rng)
  options = Options.of(Sheet.of([game]).lines[0])
  for at in 0..10 {
    expect Tally.of(options, at).terms.sum(term => term else panic("no roll is lost"))
      == game.score(at)
  }
}
