// Reasons from the pin machine's count of one frame.
import ./bowling { FrameIndex, Game }
import ./options { Options, Range }

pub spec fn all_allow(lines: [Options], team: [Game]) -> Bool {
  lines.size == team.size and every bowler in 0..team.size { lines[bowler].allow(team[bowler]) }
}

pub spec fn all_are_just(lines: [Options], team: [Game]) -> Bool {
  lines.size == team.size and every bowler in 0..team.size { lines[bowler].are_just(team[bowler]) }
}

// How many of the counted pins the teammates leave for one bowler.
pub fn pins_left(lines: [Options], bowler: Size, at: FrameIndex, count: Int) -> Range {
  require bowler < lines.size
  claim every team: List<Game> {
    if all_allow(lines, team) {
      result.has(count - team.sum(game => game.frames[at].pins()) + team[bowler].frames[at].pins())
    }
  }

  claim every team: List<Game> {
    if all_are_just(lines, team) { result.low == result.high }
  }

  var low = count, high = count
  for mate, options in lines {
    invariant every team: List<Game> {
      if all_allow(lines, team) {
        own = if bowler < mate { team[bowler].frames[at].pins() } else { 0 }
        low <= count - team[..mate].sum(game => game.frames[at].pins()) + own <= high
      }
    }

    if mate == bowler { continue }
    pins = options.pins(at)
    low -= pins.high
    high -= pins.low
  }

  Range { low, high }
}
