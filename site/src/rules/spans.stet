// Reasons from two surviving totals, whose difference is what the frames between them scored.
import ./bowling { Frame, FrameIndex, Game, frame_count }
import ./options { Options }
import ./scoring { Scoring, scoring_of, scorings }
import ./sheet { Line }

// The frames from `from` up to `end`, which isn't included.
pub data Span { from: Int, end: Int } where 0 <= from < end <= frame_count

// The end of the frames that a span's bonuses can reach.
pub fn Span.reach(self) -> Int { min(@end + 2, frame_count) }

// Lists the stretches between one surviving total and the next.
pub fn spans_of(line: Line) -> List<Span> {
  claim every span in result {
    (span.from == 0 or line.cells[span.from - 1].total is not none)
      and line.cells[span.end - 1].total is not none
  }

  claim every at, cell in line.cells {
    cell.total is none or any span in result { span.end == at + 1 }
  }

  claim every later in 0..result.size {
    every earlier in 0..later { result[earlier].end <= result[later].from }
  }

  var spans = List<Span>(), from = 0
  for at, cell in line.cells {
    if cell.total is none { continue }
    spans.push(Span { from, end: at + 1 })
    from = at + 1
  }

  spans
}

pub fn span_holding(line: Line, at: FrameIndex) -> Span? {
  try spans_of(line).first_where(span => at < span.end)
}

// What a span scored, if the totals at both of its ends can be read.
pub fn Span.points(self, line: Line) -> Int? {
  claim every game: Game {
    if line.fits(game) and result is some(points) { points == @points_in(game) }
  }

  (try line.total_before(@end)) - (try line.total_before(@from))
}

pub spec fn Span.points_in(self, game: Game) -> Int {
  game.total_before(@end) - game.total_before(@from)
}

// One account of how the frames from `from` on were scored.
pub data Way { from: FrameIndex, scorings: List<Scoring> = [], points: Int = 0 }

pub fn Way.admits(self, at: FrameIndex, frame: Frame) -> Bool {
  every i, scoring in @scorings { scoring.admits(@from + i, at - @from - i, frame) }
}

// Whether this is what really happened in the game, up to the frame `end`.
spec fn Way.is_true(self, game: Game, from: Int, end: Int) -> Bool {
  @from == from
    and @scorings.size == end - from
    and @points == game.total_before(end) - game.total_before(from)
    and every at, frame in game.frames { @admits(at, frame) }
}

// Whether the frame at `at` could go on to score this way, judging by it and its bonus frames. A
// later frame that's illegal says nothing of the bonus.
fn Way.can_take(self, scoring: Scoring, at: FrameIndex, options: Options) -> Bool {
  every other in at..min(at + 3, frame_count) {
    frames = options.frames[other]
    (other > at and frames.is_empty())
      or frames.any(frame => scoring.admits(at, other - at, frame) and @admits(other, frame))
  }
}

// Lists the ways that one frame may have scored, whatever the totals say.
pub fn possible_scorings(options: Options, at: FrameIndex) -> List<Scoring> {
  claim every game: Game {
    if options.allow(game) { result.has(scoring_of(game, at)) }
  }

  claim every game: Game {
    if options.are_just(game) {
      every scoring in result { scoring.points() == game.score(at) }
    }
  }

  start = Way { from: at }
  prove every game: Game {
    if options.allow(game) { start.can_take(scoring_of(game, at), at, options) }
  }

  scorings(at).filter(scoring => start.can_take(scoring, at, options))
}

fn Way.with(self, scoring: Scoring) -> Way {
  Way { from: @from, scorings: @scorings + [scoring], points: @points + scoring.points() }
}

// The frames from `from` up to `end` score at most 30 each.
proof fn points_are_bounded(game: Game, from: Int, end: Int) {
  require 0 <= from <= end <= frame_count
  claim 0 <= game.total_before(end) - game.total_before(from) <= 30 * (end - from)
}

// Carries a way on through the frame at `at`, in each way that can still come to the span's points.
fn Way.carry_on(self, at: FrameIndex, span: Span, points: Int, options: Options) -> List<Way> {
  require span.from <= at < span.end
  claim every game: Game {
    if options.allow(game) and points == span.points_in(game) and @is_true(game, span.from, at) {
      any way in result { way.is_true(game, span.from, at + 1) }
    }
  }

  left = points - @points
  most_to_come = 30 * (span.end - at - 1)
  choices = scorings(at).filter(
    scoring => (0 <= left - scoring.points() <= most_to_come and @can_take(scoring, at, options))
  )
  prove every game: Game {
    if options.allow(game) and points == span.points_in(game) and @is_true(game, span.from, at) {
      choices.has(scoring_of(game, at))
        and @with(scoring_of(game, at)).is_true(game, span.from, at + 1)
    }
  } by {
    points_are_bounded(game, at + 1, span.end)
    prove @can_take(scoring_of(game, at), at, options)
    prove 0 <= left - scoring_of(game, at).points() <= most_to_come
    prove choices.has(scoring_of(game, at))
  }

  choices.map(scoring => @with(scoring))
}

// Nobody would follow more half-finished sums than one frame can start by itself.
const most_unfinished_ways = 43

// Lists every way for a span to score these points, or gives none if that's too much work.
pub fn ways_to_score(points: Int, span: Span, options: Options) -> List<Way>? {
  claim every game: Game {
    if options.allow(game) and points == span.points_in(game) and result is some(ways) {
      any way in ways {
        every at, frame in game.frames { way.admits(at, frame) }
      }
    }
  }

  var ways: List<Way> = [Way { from: span.from }]
  for at in span.from..span.end {
    invariant every game: Game {
      if options.allow(game) and points == span.points_in(game) {
        any way in ways { way.is_true(game, span.from, at) }
      }
    }

    if ways.size > most_unfinished_ways { return none }
    ways = ways.flat_map(way => way.carry_on(at, span, points, options))
  }

  ways
}
