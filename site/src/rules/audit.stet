// Checks the player's ink against the evidence. It never looks at the answers.
import ./bowling { FrameIndex, Game, frame_count }
import ./counts { all_allow, all_are_just, pins_left }
import ./knowledge { Knowledge }
import ./options { Options, Range }
import ./sheet { Line }
import ./spans { Span, possible_scorings, spans_of }

pub type Verdict = unsettled | right | wrong

// The least and the most that a frame may score. It's none if its own marks are illegal.
pub fn score_range(options: Options, at: FrameIndex) -> Range? {
  claim every game: Game {
    if options.allow(game) { result is some(range) and range.has(game.score(at)) }
  }

  claim every game: Game {
    if options.are_just(game) { result is some(range) and range.low == range.high }
  }

  points = possible_scorings(options, at).map(scoring => Int(scoring.points()))
  Range { low: try points.min(), high: try points.max() }
}

fn judge(range: Range, wanted: Int) -> Verdict {
  if not range.has(wanted) { return :wrong }
  if range.low == range.high { :right } else { :unsettled }
}

pub fn judge_span(line: Line, options: Options, span: Span) -> Verdict {
  // Ink that a real game could have is never called wrong.
  claim every game: Game {
    if line.fits(game) and options.allow(game) { result != :wrong }
  }

  // A tick means that the total adds up, however the boxes that are left get filled.
  claim every game: Game {
    if options.allow(game) and result == :right { span.points(line) == span.points_in(game) }
  }

  // Once the line is filled in, there's always a verdict.
  claim every game: Game {
    if options.are_just(game) and span.points(line) is not none { result != :unsettled }
  }

  points = span.points(line) else return :unsettled
  var low = 0, high = 0
  for at in span.from..span.end {
    invariant every game: Game {
      if options.allow(game) {
        low <= game.total_before(at) - game.total_before(span.from) <= high
      }
    }

    invariant every game: Game {
      if options.are_just(game) { low == high }
    }

    score = score_range(options, at) else return :unsettled
    low += score.low
    high += score.high
  }

  judge(Range { low, high }, points)
}

pub fn judge_count(known: Knowledge, at: FrameIndex) -> Verdict {
  claim every team: List<Game> {
    if known.sheet.fits(team) { result != :wrong }
  }

  claim every team: List<Game> {
    if all_allow(known.lines, team) and result == :right {
      known.sheet.counts[at] == team.sum(game => game.frames[at].pins())
    }
  }

  claim every team: List<Game> {
    if all_are_just(known.lines, team) and not team.is_empty() { result != :unsettled }
  }

  if known.lines.is_empty() or known.lines.any(line => line.frames[at].is_empty()) {
    return :unsettled
  }

  // The count is right if what the others leave is just what the first bowler knocked down.
  left = pins_left(known.lines, 0, at, known.sheet.counts[at])
  own = known.lines[0].pins(at)
  judge(Range { low: left.low - own.high, high: left.high - own.low }, 0)
}

// Whether each total that's there is the game's.
pub spec fn are_true_totals(totals: [Int?], game: Game) -> Bool {
  every at, total in totals { total is none or total == game.total_before(at + 1) }
}

// The totals that survived, and those that the ink now gives by adding on or taking back a frame.
pub fn running_totals(line: Line, options: Options) -> List<Int?> {
  claim result.size == frame_count
  claim every at, cell in line.cells { cell.total is none or result[at] == cell.total }
  claim every game: Game {
    if line.fits(game) and options.allow(game) { are_true_totals(result, game) }
  }

  // Once the line is filled in, no total is missing.
  claim every game: Game {
    if options.are_just(game) {
      every total in result { total is not none }
    }
  }

  scores = List.filled_by(frame_count, at => score_range(options, at)?.exact())
  var totals = line.cells.map(cell => cell.total)
  for at in 0..frame_count {
    invariant every game: Game {
      if line.fits(game) and options.allow(game) { are_true_totals(totals, game) }
    }

    invariant every game: Game {
      if options.are_just(game) {
        every earlier in 0..at { totals[earlier] is not none }
      }
    }

    before = if at == 0 { some(0) } else { totals[at - 1] }
    if totals[at] is none and before is some(total) and scores[at] is some(score) {
      totals[at] = total + score
    }
  }

  for at in reverse 1..frame_count {
    if totals[at - 1] is none
        and totals[at] is some(total)
        and scores[at] is some(score)
        and score <= total {
      totals[at - 1] = total - score
    }
  }

  totals
}

// All that's wrong or right about one bowler's line.
pub data LineAudit {
  illegal_frames: List<Int>,
  totals: List<Int?>,
  // The verdict on each span is at its last frame, where its total is written.
  verdicts: List<Verdict>,
}

pub data Audit { lines: List<LineAudit>, counts: List<Verdict> }

spec fn LineAudit.is_clean(self) -> Bool {
  @illegal_frames.is_empty() and every verdict in @verdicts { verdict != :wrong }
}

// Whether nothing on the sheet is in red.
pub spec fn Audit.is_clean(self) -> Bool {
  (every verdict in @counts { verdict != :wrong }) and every line in @lines { line.is_clean() }
}

pub spec fn has_totals_of(line: Line, game: Game) -> Bool {
  every at, cell in line.cells {
    cell.total is none or cell.total == game.total_before(at + 1)
  }
}

spec fn adds_up(span: Span, line: Line, game: Game) -> Bool {
  line.total_before(span.from) is some(before)
    and line.total_before(span.end) is some(after)
    and after - before == span.points_in(game)
}

fn audit_line(line: Line, options: Options) -> LineAudit {
  claim every game: Game {
    if line.fits(game) and options.allow(game) {
      result.is_clean() and are_true_totals(result.totals, game)
    }
  }

  claim every at in 0..frame_count {
    result.illegal_frames.has(at) == options.frames[at].is_empty()
  }

  // Each span's verdict is at its last total, and a lost total has none.
  claim result.verdicts.size == frame_count
  claim every span in spans_of(line) {
    result.verdicts[span.end - 1] == judge_span(line, options, span)
  }

  claim every at, cell in line.cells { cell.total is not none or result.verdicts[at] == :unsettled }

  claim result.totals == running_totals(line, options)

  // A line that's filled in can't disagree with a total without something in red.
  claim every game: Game {
    if options.are_just(game) and result.is_clean() { has_totals_of(line, game) }
  }

  var verdicts = List.filled(frame_count, Verdict.unsettled)
  spans = spans_of(line)
  for i, span in spans {
    invariant every game: Game {
      every done in spans[..i] {
        if options.are_just(game) and verdicts[done.end - 1] != :wrong { adds_up(done, line, game) }
      }
    }

    verdicts[span.end - 1] = judge_span(line, options, span)
  }

  LineAudit {
    illegal_frames: List
      .filled_by(frame_count, at => at)
      .filter(at => options.frames[at].is_empty()),
    totals: running_totals(line, options),
    verdicts,
  }
}

pub fn Audit.of(known: Knowledge) -> Audit {
  // While some games fit the marks, nothing is in red, and each total that's shown is theirs.
  claim every team: List<Game> {
    if known.sheet.fits(team) {
      result.is_clean()
        and every bowler, game in team { are_true_totals(result.lines[bowler].totals, game) }
    }
  }

  // If the marks leave just these games, and nothing is in red, every total and count is theirs.
  claim every team: List<Game> {
    if all_are_just(known.lines, team) and not team.is_empty() and result.is_clean() {
      (every bowler, game in team { has_totals_of(known.sheet.lines[bowler], game) })
        and every at in 0..frame_count {
          known.sheet.counts[at] == team.sum(game => game.frames[at].pins())
        }
    }
  }

  claim every bowler, options in known.lines {
    every at in 0..frame_count {
      result.lines[bowler].illegal_frames.has(at) == options.frames[at].is_empty()
    }
  }

  // Each verdict is in its own place.
  claim result.lines.size == known.lines.size and result.counts.size == frame_count
  claim every at, verdict in result.counts { verdict == judge_count(known, at) }
  claim every bowler, line in known.sheet.lines {
    result.lines[bowler] == audit_line(line, known.lines[bowler])
  }

  Audit {
    lines: List.filled_by(
      known.lines.size,
      bowler => audit_line(known.sheet.lines[bowler], known.lines[bowler]),
    ),
    counts: List.filled_by(frame_count, at => judge_count(known, at)),
  }
}

pub fn Audit.problem_count(self) -> Int {
  claim (result == 0) == @is_clean()

  @counts.count(verdict => verdict == :wrong) + @lines.sum(
    line => line.illegal_frames.size + line.verdicts.count(verdict => verdict == :wrong)
  )
}
