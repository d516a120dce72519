// Puts what's known of a frame into words. `what_is_known` takes the cases that rules/facts.stet
// finds, and the two tables above it choose the wording.
import ../rules/bowling { Frame, FrameIndex }
import ../rules/facts { Case, Clarity, Fact, Opening, sort_into_cases }
import ../rules/marks { Mark, box_count, mark_of }
import ./words { spoken }

// Joins words as a sentence would, as in "2, 5 or 7".
pub fn listed(items: [Text], last_joint: Str) -> Text {
  if items.size < 2 { return items.join("") }
  "{items[..items.size - 1].join(", ")} {last_joint} {items[items.size - 1]}"
}

// Three or more numbers in a row are given by their ends.
fn numbers(values: [Int]) -> Text {
  var parts = List<Text>(), start = 0
  for i, value in values {
    if values.get(i + 1) == value + 1 { continue }
    if i - start >= 2 {
      parts.push("{values[start]} to {value}")
    } else {
      parts.append(values[start..=i].map(number => "{number}"))
    }

    start = i + 1
  }

  listed(parts, "or")
}

table opening_words(opening: Opening) -> Str {
  :open   => "open"
  :spare  => "a spare"
  :strike => "a strike"
}

fn fact_words(fact: Fact) -> Text {
  values = numbers(fact.values)
  pins = if fact.values == [1] { "1 pin" } else { "{values} pins" }
  match fact.aspect {
    :opening => "is {listed(fact.values.map(value => "{opening_words(Opening.all[value])}"), "or")}"
    :pins => "has {pins} in all"
    :first => "starts with {values}"
    :first_two => "has {pins} in its first two rolls"
    :second => "has {values} for its second roll"
    :third => "has {values} for its third roll"
  }
}

pub fn mark_words(mark: Mark) -> Text {
  match mark {
    :pins(0) => "a miss"
    :pins(count) => "{count}"
    else => "a {spoken(mark)}"
  }
}

fn frame_words(frame: Frame, at: FrameIndex) -> Text {
  List
    .filled_by(box_count(at), ball => mark_of(frame, at, ball))
    .filter(mark => mark != :unused)
    .map(mark_words)
    .join(" then ")
}

// Ways to bowl a frame are either `spelled_out`, as in "is 7 then 2, or 8 then 1", or given
// `by_facts`, as in "is open and starts with 6". Both are exact, so this only decides how it reads.
type Wording = spelled_out | by_facts

// The wording for all the `ways` that a frame has left. The first row that matches wins.
table frame_wording(ways: Int, clarity: Clarity) -> Wording {
  // A frame that's settled is called as a bowler would call it.
  1     | _         => :spelled_out
  // No list is shorter than one fact.
  _     | :one_fact => :by_facts
  // Two or three ways are about as short as several facts, and need no working out.
  2..=3 | _         => :spelled_out
  // Four or five make a long list, but one that's easier to follow than tangled facts.
  4..=5 | :tangled  => :spelled_out
  // Any more are too many to list.
  _     | _         => :by_facts
}

// Where a frame goes by its facts, this is the wording for each of its cases. They share one
// sentence, so a case is spelled out less readily than a whole frame.
table case_wording(ways: Int, clarity: Clarity, names_opening: Bool) -> Wording {
  // A bowler would say "is 7 then 2", and not "has 9 pins in all and starts with 7". But "is a
  // spare and starts with 2" needs no working out.
  1     | :plain   | false => :spelled_out
  // A short list is easier to follow than tangled facts.
  2..=3 | :tangled | _     => :spelled_out
  _     | _        | _     => :by_facts
}

// Finishes a sentence about a frame that has these options, as in "is open and has 8 pins in all".
// The words fit no frame that's `ruled_out`.
pub fn what_is_known(frames: [Frame], ruled_out: [Frame], at: FrameIndex) -> Text {
  cases = sort_into_cases(frames, ruled_out, at)

  // Several cases are as hard to hold in mind as one that's tangled.
  clarity: Clarity = if cases is [only] { only.clarity() } else { :tangled }
  match frame_wording(frames.size, clarity) {
    :spelled_out => "is {frames.map(frame => frame_words(frame, at)).join(", or ")}"
    :by_facts => {
      clauses = cases.flat_map(case => clauses_for(case, at))
      if clauses.size > 1 { "either {clauses.join(", or ")}" } else { clauses.join("") }
    }
  }
}

fn clauses_for(case: Case, at: FrameIndex) -> List<Text> {
  names_opening = case.facts.any(fact => fact.aspect == :opening)
  match case_wording(case.frames.size, case.clarity(), names_opening) {
    :spelled_out => case.frames.map(frame => "is {frame_words(frame, at)}")
    :by_facts => [listed(case.facts.map(fact_words), "and")]
  }
}
