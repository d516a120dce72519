// Reads a hint's English as a doubting player would, and holds it against the balls that were
// rolled. It shares no words or sums with the code that writes hints, and has to stay that way.
import ../rules/bowling { Frame }

// The balls that were really rolled in a frame. Frames are counted from 1 here, as on the page.
pub fn rolls_of(frame: Frame, number: Int) -> List<Int> {
  if number == 10 and frame.first + frame.second >= 10 {
    return [frame.first, frame.second, frame.third]
  }

  if frame.first == 10 { [10] } else { [frame.first, frame.second] }
}

pub fn number(text: Str) -> Int { text.to_int() else panic("'{text}' isn't a number") }

pub fn pieces(text: Str, joint: Str) -> List<Text> {
  text.split_text(joint).list().map(piece => "{piece}")
}

// What stands in the gaps, if the text has this form, such as "starts with _".
pub fn gaps(text: Str, form: Str) -> List<Text>? {
  fixed = pieces(form, "_")
  var rest: Text = "{try text.strip_prefix(fixed[0])}", found = List<Text>()
  for i in 1..fixed.size {
    if i == fixed.size - 1 { return found + ["{try rest.strip_suffix(fixed[i])}"] }
    (gap, after) = rest.cut_text(fixed[i])
    found.push("{gap}")
    rest = "{try after}"
  }

  if rest.is_empty() { found } else { none }
}

fn choices(text: Str) -> List<Text> { pieces(text.replace(" or ", ", "), ", ") }

// Whether a number is among those of a text such as "0 to 2, 5 or 7".
pub fn is_among(value: Int, text: Str) -> Bool {
  choices(text).any(choice => {
    ends = pieces(choice, " to ").map(end => number(end))
    ends[0] <= value <= ends[ends.size - 1]
  })
}

// What a scorer would call each ball.
pub fn calls(rolls: [Int]) -> List<Text> {
  var said = List<Text>(), standing = 10, is_new_rack = true
  for pins in rolls {
    if pins == standing {
      said.push(if is_new_rack { "a strike" } else { "a spare" })
    } else {
      said.push(if pins == 0 { "a miss" } else { "{pins}" })
    }

    is_new_rack = pins == standing or not is_new_rack
    standing = if is_new_rack { 10 } else { standing - pins }
  }

  said
}

pub fn kind_of(rolls: [Int]) -> Text {
  if rolls[0] == 10 { return "strike" }
  if rolls[0] + rolls[1] == 10 { "spare" } else { "open" }
}

// Nothing that's said of a ball is true if it was never rolled.
fn is_true_statement(statement: Str, rolls: [Int]) -> Bool {
  if gaps(statement, "is _") is some([what]) {
    if what.contains(" then ") { return pieces(what, " then ") == calls(rolls) }
    return choices(what.replace("a ", "")).has(kind_of(rolls))
  }

  plural = statement.replace("has 1 pin ", "has 1 pins ")
  if gaps(plural, "starts with _") is some([pins]) { return is_among(rolls[0], pins) }
  if gaps(plural, "has _ pins in all") is some([pins]) { return is_among(rolls.sum(), pins) }
  if gaps(plural, "has _ pins in its first two rolls") is some([pins]) {
    return rolls.size >= 2 and is_among(rolls[0] + rolls[1], pins)
  }

  if gaps(plural, "has _ for its second roll") is some([pins]) {
    return rolls.size >= 2 and is_among(rolls[1], pins)
  }

  if gaps(plural, "has _ for its third roll") is some([pins]) {
    return rolls.size == 3 and is_among(rolls[2], pins)
  }

  panic("can't read '{statement}'")
}

// Judges what's said of a frame, such as "either has 7 pins in all, or is a spare and starts with
// 2".
pub fn is_true_of(phrase: Str, rolls: [Int]) -> Bool {
  pieces(phrase.strip_prefix("either ") else phrase, ", or ").any(case => {
    has_verb = ["is ", "has ", "starts "].any(verb => case.starts_with(verb))
    var clause: Text = if has_verb { "{case}" } else { "is {case}" }
    for verb in ["has", "starts"] { clause = clause.replace(", {verb} ", " and {verb} ") }
    pieces(clause, " and ").all(statement => is_true_statement(statement, rolls))
  })
}

test is_true_of {
  "is 7 then a spare then a strike", [7, 3, 10]                       => true
  "is a strike then a miss then a strike", [10, 0, 10]                => false
  "is 8 then a miss, or a strike", [10]                               => true
  "is open or a strike", [4, 6]                                       => false
  "is a spare, starts with 0 to 2 or 5 and has 13 pins in all", [1, 9, 3] => true
  "is a spare, starts with 0 to 2 or 5 and has 13 pins in all", [4, 6, 3] => false
  "either has 7 pins in all, or is a spare and starts with 2", [2, 8] => true
  "either has 7 pins in all, or is a spare and starts with 2", [3, 7] => false
  "has 0 for its second roll", [10]                                   => false
}
