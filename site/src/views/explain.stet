// Writes out one step of a hint: the evidence, what's known, the arithmetic and what follows.
import ../rules/bowling { FrameIndex, last_frame }
import ../rules/counts { pins_left }
import ../rules/hints { Step }
import ../rules/knowledge { Knowledge }
import ../rules/options { Range, legal_at }
import ../rules/scoring { Scoring }
import ../rules/sheet { Place }
import ../rules/spans { Span, Way, ways_to_score }
import ./phrases { what_is_known }
import ./sum_line { Term }
import ./words { difference, frames_name }

// The `reasoning` introduces the `sums`, each of which comes to `total` by the `rules` of scoring.
pub data Explanation {
  evidence: Text,
  premises: List<Text>,
  reasoning: Text,
  sums: List<List<Term>>,
  total: Int,
  rules: Text = "",
  conclusions: List<Text>,
}

// `start` is what was known before the hint's first step.
pub fn explain(step: Step, start: Knowledge, names: [Text]) -> Explanation {
  match step.clue {
    :totals(bowler, span) => explain_totals(step, start, bowler, span, names[bowler])
    :count(bowler, frame) => explain_count(step, start, bowler, frame, names)
  }
}

// Says just what's known of a frame. It would take too many words to repeat all that a tenth
// frame's pencil marks rule out, so there the words and the marks say it together.
fn sentence(start: Knowledge, known: Knowledge, place: Place, name: Str) -> Text {
  (bowler, at) = (place.bowler, place.frame)
  left = known.lines[bowler].frames[at]
  at_first = if at == last_frame { start.lines[bowler].frames[at] } else { legal_at(at) }
  ruled_out = at_first.filter(frame => not left.has(frame))
  "{name}'s frame {at + 1} {what_is_known(left, ruled_out, at)}."
}

fn conclusions(step: Step, start: Knowledge, name: Str) -> List<Text> {
  step.findings.map(place => sentence(start, step.after, place, name))
}

// What was known of these frames before the step, leaving out those of which nothing was.
fn premises(
  step: Step,
  start: Knowledge,
  bowler: Size,
  frames: [FrameIndex],
  name: Str,
) -> List<Text> {
  frames
    .filter(at => step.before.lines[bowler].frames[at].size < legal_at(at).size)
    .map(at => sentence(start, step.before, Place { bowler, frame: at }, name))
}

fn explain_totals(
  step: Step,
  start: Knowledge,
  bowler: Size,
  span: Span,
  name: Str,
) -> Explanation {
  line = step.before.sheet.lines[bowler]
  points = span.points(line) else panic("a span runs between totals that survived")
  ways = ways_to_score(points, span, step.before.lines[bowler]) else panic("the step used them")
  Explanation {
    evidence: "{name}'s {frames_name(span, "frame")} scored {difference(span, line)}.",
    premises: premises(step, start, bowler, frames_relied_on(step, bowler, span, points), name),
    reasoning: "There {if ways.size == 1 { "is just one way" } else { "are just {ways.size} ways" }} to make {points}:",
    sums: ways.map(terms_of),
    total: points,
    rules: rules_behind(ways),
    conclusions: conclusions(step, start, name),
  }
}

// Leaves out each frame that could be forgotten without adding a way to score.
fn frames_relied_on(step: Step, bowler: Size, span: Span, points: Int) -> List<FrameIndex> {
  var options = copy step.before.lines[bowler], needed = List<FrameIndex>()
  ways = ways_to_score(points, span, options)
  for at in reverse span.from..span.reach() {
    var forgetful = copy options
    forgetful.frames[at] = legal_at(at).list()
    if step.findings.has(Place { bowler, frame: at })
        or ways_to_score(points, span, forgetful) != ways {
      needed.push(at)
    } else {
      options = forgetful
    }
  }

  needed.reversed()
}

fn terms_of(way: Way) -> List<Term> {
  List.filled_by(way.scorings.size, i => term_of(way.scorings[i], "Frame {way.from + i + 1}"))
}

fn term_of(scoring: Scoring, label: Str) -> Term {
  match scoring {
    :open(pins) => Term { label, figure: "{pins}", note: "open" }
    :spare(bonus) => Term { label, figure: "10 + {bonus}", note: "spare" }
    :strike(bonus) => Term { label, figure: "10 + {bonus}", note: "strike" }
    :double(bonus) => Term { label, figure: "10 + 10 + {bonus}", note: "strike" }
    :last(pins) => Term { label, figure: "{pins}", note: "no bonus" }
  }
}

// The rules of scoring that these ways use.
fn rules_behind(ways: [Way]) -> Text {
  Set.of(ways.flat_map(way => way.scorings.filter_map(rule_for))).keys().join(" ")
}

fn rule_for(scoring: Scoring) -> Text? {
  match scoring {
    :open(_) => none
    :spare(_) => "A spare earns 10 plus the next roll."
    :strike(_) | :double(_) => "A strike earns 10 plus the next two rolls."
    :last(_) => "Frame 10 scores just its own two or three rolls."
  }
}

fn range_words(range: Range) -> Text {
  if range.exact() is some(number) { "{number}" } else { "{range.low} to {range.high}" }
}

fn explain_count(
  step: Step,
  start: Knowledge,
  bowler: Size,
  at: FrameIndex,
  names: [Text],
) -> Explanation {
  count = step.before.sheet.counts[at]
  terms = List.filled_by(names.size, mate => Term {
    label: names[mate],
    figure: if mate == bowler { "?" } else { range_words(step.before.lines[mate].pins(at)) },
    is_key: mate == bowler,
  })

  Explanation {
    evidence: "The machine counted {count.with_noun("pin", "pins")} in frame {at + 1}.",
    premises: premises(step, start, bowler, [at], names[bowler]),
    reasoning: "{names[bowler]} knocked down {share(step, bowler, at, count)}:",
    sums: [terms],
    total: count,
    conclusions: conclusions(step, start, names[bowler]),
  }
}

// What the teammates leave, giving only the limits that tell something new.
fn share(step: Step, bowler: Size, at: FrameIndex, count: Int) -> Text {
  left = pins_left(step.before.lines, bowler, at, count)
  own = step.before.lines[bowler].pins(at)
  least = "{count} − {count - left.low} = {left.low}"
  most = "{count} − {count - left.high} = {left.high}"
  if left.low == left.high { return "the rest, {least}" }
  if left.high >= own.high { return "at least {least}" }
  if left.low <= own.low { "at most {most}" } else { "at least {least} and at most {most}" }
}
