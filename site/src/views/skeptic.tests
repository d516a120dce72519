// Reads a hint's English as a doubting player would, and holds it against the balls that were
// rolled. It shares no words or sums with the code that writes hints, and has to stay that way.
import ../rules/bowling { Frame }
import ../rules/deal { Deal }
import ../rules/options { Options }
import ./explain { Explanation }
import ./sum_line { Term }

// The balls that were really rolled in a frame. Frames are counted from 1 here, as on the page.
pub fn rolls_of(frame: Frame, number: Int) -> List<Int> {
  if number == 10 and frame.first + frame.second >= 10 {
    return [frame.first, frame.second, frame.third]
  }

  if frame.first == 10 { [10] } else { [frame.first, frame.second] }
}

fn to_number(text: Str) -> Int { text.to_int() else panic("'{text}' isn't a number") }

fn pieces(text: Str, joint: Str) -> List<Text> {
  text.split_text(joint).list().map(piece => "{piece}")
}

// What stands in the gaps, if the text has this form, such as "starts with _".
fn gaps(text: Str, form: Str) -> List<Text>? {
  fixed = pieces(form, "_")
  var rest: Text = "{try text.strip_prefix(fixed[0])}", found = List<Text>()
  for i in 1..fixed.size {
    if i == fixed.size - 1 { return found + ["{try rest.strip_suffix(fixed[i])}"] }
    (gap, after) = rest.cut_text(fixed[i])
    found.push("{gap}")
    rest = "{try after}"
  }

  if rest.is_empty() { found } else { none }
}

fn choices(text: Str) -> List<Text> { pieces(text.replace(" or ", ", "), ", ") }

// Whether a number is among those of a text such as "0 to 2, 5 or 7".
fn is_among(value: Int, text: Str) -> Bool {
  choices(text).any(choice => {
    ends = pieces(choice, " to ").map(end => to_number(end))
    ends[0] <= value <= ends[ends.size - 1]
  })
}

// What a scorer would call each ball.
fn calls(rolls: [Int]) -> List<Text> {
  var said = List<Text>(), standing = 10, is_new_rack = true
  for pins in rolls {
    if pins == standing {
      said.push(if is_new_rack { "a strike" } else { "a spare" })
    } else {
      said.push(if pins == 0 { "a miss" } else { "{pins}" })
    }

    is_new_rack = pins == standing or not is_new_rack
    standing = if is_new_rack { 10 } else { standing - pins }
  }

  said
}

fn kind_of(rolls: [Int]) -> Text {
  if rolls[0] == 10 { return "strike" }
  if rolls[0] + rolls[1] == 10 { "spare" } else { "open" }
}

// Nothing that's said of a ball is true if it was never rolled.
fn is_true_statement(statement: Str, rolls: [Int]) -> Bool {
  if gaps(statement, "is _") is some([what]) {
    if what.contains(" then ") { return pieces(what, " then ") == calls(rolls) }
    return choices(what.replace("a ", "")).has(kind_of(rolls))
  }

  plural = statement.replace("has 1 pin ", "has 1 pins ")
  if gaps(plural, "starts with _") is some([pins]) { return is_among(rolls[0], pins) }
  if gaps(plural, "has _ pins in all") is some([pins]) { return is_among(rolls.sum(), pins) }
  if gaps(plural, "has _ pins in its first two rolls") is some([pins]) {
    return rolls.size >= 2 and is_among(rolls[0] + rolls[1], pins)
  }

  if gaps(plural, "has _ for its second roll") is some([pins]) {
    return rolls.size >= 2 and is_among(rolls[1], pins)
  }

  if gaps(plural, "has _ for its third roll") is some([pins]) {
    return rolls.size == 3 and is_among(rolls[2], pins)
  }

  panic("can't read '{statement}'")
}

// Judges what's said of a frame, such as "either has 7 pins in all, or is a spare and starts with
// 2".
pub fn is_true_of(phrase: Str, rolls: [Int]) -> Bool {
  pieces(phrase.strip_prefix("either ") else phrase, ", or ").any(case => {
    has_verb = ["is ", "has ", "starts "].any(verb => case.starts_with(verb))
    var clause: Text = if has_verb { "{case}" } else { "is {case}" }
    for verb in ["has", "starts"] { clause = clause.replace(", {verb} ", " and {verb} ") }
    pieces(clause, " and ").all(statement => is_true_statement(statement, rolls))
  })
}

test is_true_of {
  "is 7 then a spare then a strike", [7, 3, 10]                       => true
  "is a strike then a miss then a strike", [10, 0, 10]                => false
  "is 8 then a miss, or a strike", [10]                               => true
  "is open or a strike", [4, 6]                                       => false
  "is a spare, starts with 0 to 2 or 5 and has 13 pins in all", [1, 9, 3] => true
  "is a spare, starts with 0 to 2 or 5 and has 13 pins in all", [4, 6, 3] => false
  "either has 7 pins in all, or is a spare and starts with 2", [2, 8] => true
  "either has 7 pins in all, or is a spare and starts with 2", [3, 7] => false
  "has 0 for its second roll", [10]                                   => false
}

// A sentence about one frame, such as "Ada's frame 2 starts with 6."
pub data Remark { bowler: Int, number: Int, phrase: Text }

pub fn read_remark(sentence: Str, dealt: Deal) -> Remark {
  some([name, number, phrase]) =
    gaps(sentence, "_'s frame _ _.") else panic("can't read '{sentence}'")
  Remark { bowler: bowler_named(name, dealt), number: to_number(number), phrase }
}

fn bowler_named(name: Text, dealt: Deal) -> Int {
  dealt.names.find(name) else panic("'{name}' isn't on the team")
}

fn bowled(dealt: Deal, bowler: Int, number: Int) -> List<Int> {
  rolls_of(dealt.puzzle.team[bowler].frames[number - 1], number)
}

// How a frame really scored, by a strike's ten plus two rolls and a spare's ten plus one.
fn true_tile(dealt: Deal, bowler: Int, number: Int) -> Term {
  label = "Frame {number}"
  own = bowled(dealt, bowler, number)
  if number == 10 {
    return Term { label, figure: "{own.sum()}", note: "no bonus" }
  }

  next = List.filled_by(10 - number, i => number + 1 + i).flat_map(at => bowled(dealt, bowler, at))
  note = kind_of(own)
  figure = match note {
    "open" => "{own.sum()}"
    "spare" => "10 + {next[0]}"
    else => if next[0] == 10 { "10 + 10 + {next[1]}" } else { "10 + {next[0] + next[1]}" }
  }

  Term { label, figure, note }
}

fn points_of(tiles: [Term]) -> Int {
  tiles.sum(tile => pieces(tile.figure, " + ").sum(part => to_number(part)))
}

const rule_book: List<(Text, Text)> = [
  ("strike", "A strike earns 10 plus the next two rolls."),
  ("spare", "A spare earns 10 plus the next roll."),
  ("no bonus", "Frame 10 scores just its own two or three rolls."),
]

// Expects all that a step of a hint prints to be true of the games that were bowled.
pub fn expect_true(step: Explanation, dealt: Deal) {
  for sentence in step.premises + step.conclusions {
    remark = read_remark(sentence, dealt)
    expect is_true_of(remark.phrase, bowled(dealt, remark.bowler, remark.number))
  }

  if step.evidence.starts_with("The machine") {
    expect_true_count(step, dealt)
  } else {
    expect_true_totals(step, dealt)
  }
}

fn expect_true_totals(step: Explanation, dealt: Deal) {
  some([name, _, frames, points]) =
    gaps(step.evidence, "_'s _ _ scored _.") else panic("can't read '{step.evidence}'")
  ends = pieces(frames.replace(" and ", " to "), " to ").map(end => to_number(end))
  (first, last) = (ends[0], ends[ends.size - 1])
  expect not frames.contains(" and ") or last == first + 1

  tiles = List.filled_by(last, at => true_tile(dealt, bowler_named(name, dealt), at + 1))
  (before, after) = (points_of(tiles[..first - 1]), points_of(tiles))
  expect points == if first == 1 { "{after}" } else { "{after} − {before} = {after - before}" }
  expect step.total == after - before
  expect step.reasoning
    == if step.sums.size == 1 {
      "There is just one way to make {step.total}:"
    } else {
      "There are just {step.sums.size} ways to make {step.total}:"
    }

  expect step.sums.all(sum => points_of(sum) == step.total)
  expect step.sums.all(sum => step.sums.count(other => other == sum) == 1)
  expect step.sums.has(tiles[first - 1..].list())

  // It gives the rule for each kind of frame in its sums, and no other.
  notes = step.sums.flat_map(sum => sum.map(tile => tile.note))
  rules = rule_book.filter(((note, _)) => notes.has(note)).map(((_, rule)) => rule)
  printed = pieces(step.rules.replace(". ", ".\n"), "\n").filter(rule => not rule.is_empty())
  expect printed.sorted() == rules.sorted()
}

fn expect_true_count(step: Explanation, dealt: Deal) {
  some([count, _, frame]) = gaps(step.evidence, "The machine counted _ _ in frame _.")
    else panic("can't read '{step.evidence}'")
  pins = List.filled_by(dealt.names.size, mate => bowled(dealt, mate, to_number(frame)).sum())
  expect to_number(count) == pins.sum() and step.total == pins.sum()

  some([name, share]) =
    gaps(step.reasoning, "_ knocked down _:") else panic("can't read '{step.reasoning}'")
  bowler = bowler_named(name, dealt)
  [tiles] = step.sums else panic("a count has one sum")
  expect tiles.map(tile => tile.label) == dealt.names and tiles[bowler].figure == "?"

  // What the teammates' tiles come to, at their least and their most.
  var least = 0, most = 0
  for mate, tile in tiles {
    if mate == bowler { continue }
    expect is_among(pins[mate], tile.figure)
    ends = pieces(tile.figure, " to ").map(end => to_number(end))
    least += ends[0]
    most += ends[ends.size - 1]
  }

  floor = "{count} − {most} = {pins.sum() - most}"
  ceiling = "{count} − {least} = {pins.sum() - least}"
  true_shares: List<Text> = if least == most {
    ["the rest, {floor}"]
  } else {
    ["at least {floor}", "at most {ceiling}", "at least {floor} and at most {ceiling}"]
  }

  expect true_shares.has(share)
}

// Whether a frame could be bowled with one that scored as this tile shows.
fn fits_tile(rolls: [Int], number: Int, tile: Term) -> Bool {
  later = number - to_number(tile.label.replace("Frame ", ""))
  parts = pieces(tile.figure, " + ").map(part => to_number(part))
  match (tile.note[..], parts[..], later) {
    ("no bonus", [pins], 0) => rolls.sum() == pins
    ("open", [pins], 0) => kind_of(rolls) == "open" and rolls.sum() == pins
    (_, _, 0) => kind_of(rolls) == tile.note
    ("spare", [_, next], 1) => rolls[0] == next
    ("strike", [_, next_two], 1) => rolls[0] < 10 and rolls[0] + rolls[1] == next_two
    ("strike", [_, _, second], 1) => rolls[0] == 10 and (number < 10 or rolls[1] == second)
    ("strike", [_, _, second], 2) => rolls[0] == second
    else => true
  }
}

// Crosses out the ways to bowl each frame that a step's printed sums rule out.
pub fn follow_sums(step: Explanation, edit lines: [Options], dealt: Deal) {
  if step.evidence.starts_with("The machine") { return follow_count(step, edit lines, dealt) }
  bowler = bowler_named(pieces(step.evidence, "'s ")[0], dealt)
  for number in 1..=10 {
    lines[bowler].frames[number - 1].retain(
      frame => step.sums.any(
        sum => sum.all(tile => fits_tile(rolls_of(frame, number), number, tile))
      )
    )
  }
}

fn follow_count(step: Explanation, edit lines: [Options], dealt: Deal) {
  some([_, frame]) = gaps(step.evidence, "_ in frame _.") else panic("can't read '{step.evidence}'")
  some([name, share]) =
    gaps(step.reasoning, "_ knocked down _:") else panic("can't read '{step.reasoning}'")
  (bowler, at) = (bowler_named(name, dealt), to_number(frame) - 1)
  for mate, tile in step.sums[0] {
    expect mate == bowler or lines[mate].frames[at].all(way => is_among(way.pins(), tile.figure))
  }

  for limit in pieces(share, " and ") {
    pins = to_number(pieces(limit, " = ")[1])
    if not limit.starts_with("at most") {
      lines[bowler].frames[at].retain(way => way.pins() >= pins)
    }

    if not limit.starts_with("at least") {
      lines[bowler].frames[at].retain(way => way.pins() <= pins)
    }
  }
}
