// Puts what's known of a frame into words.
import ../rules/bowling { Frame, FrameIndex }
import ../rules/facts { Case, Fact, Opening, describe, is_easy_to_read }
import ../rules/marks { Mark, box_count, mark_of }
import ./words { spoken }

// Joins words as a sentence would, as in "2, 5 or 7".
pub fn listed(items: [Text], last_joint: Str) -> Text {
  if items.size < 2 { return items.join("") }
  "{items[..items.size - 1].join(", ")} {last_joint} {items[items.size - 1]}"
}

// Three or more numbers in a row are given by their ends.
fn numbers(values: [Int]) -> Text {
  var parts = List<Text>(), start = 0
  for i, value in values {
    if values.get(i + 1) == value + 1 { continue }
    if i - start >= 2 {
      parts.push("{values[start]} to {value}")
    } else {
      parts.append(values[start..=i].map(number => "{number}"))
    }

    start = i + 1
  }

  listed(parts, "or")
}

table opening_words(opening: Opening) -> Str {
  :open   => "open"
  :spare  => "a spare"
  :strike => "a strike"
}

fn fact_words(fact: Fact) -> Text {
  values = numbers(fact.values)
  pins = if fact.values == [1] { "1 pin" } else { "{values} pins" }
  match fact.aspect {
    :opening => "is {listed(fact.values.map(value => "{opening_words(Opening.all[value])}"), "or")}"
    :pins => "has {pins} in all"
    :first => "starts with {values}"
    :first_two => "has {pins} in its first two rolls"
    :second => "has {values} for its second roll"
    :third => "has {values} for its third roll"
  }
}

pub fn mark_words(mark: Mark) -> Text {
  match mark {
    :pins(0) => "a miss"
    :pins(count) => "{count}"
    else => "a {spoken(mark)}"
  }
}

fn frame_words(frame: Frame, at: FrameIndex) -> Text {
  List
    .filled_by(box_count(at), ball => mark_of(frame, at, ball))
    .filter(mark => mark != :unused)
    .map(mark_words)
    .join(" then ")
}

const most_spelled_out = 5
const most_spelled_out_in_a_case = 3

// A bowler would say "is 7 then 2", and not "has 9 pins in all and starts with 7".
fn clauses_for(case: Case, at: FrameIndex) -> List<Text> {
  is_roundabout = if case.frames.size == 1 {
    case.facts.size > 1 and not case.facts.any(fact => fact.aspect == :opening)
  } else {
    case.frames.size <= most_spelled_out_in_a_case and not is_easy_to_read(case.facts)
  }

  if not is_roundabout { return [listed(case.facts.map(fact_words), "and")] }
  case.frames.map(frame => "is {frame_words(frame, at)}")
}

// Finishes a sentence about a frame that has these options, as in "is open and has 8 pins in all".
// The words fit no other frame `among` those given.
pub fn what_is_known(frames: [Frame], among: [Frame], at: FrameIndex) -> Text {
  cases = describe(frames, among.filter(frame => not frames.has(frame)), at)
  is_plain =
    cases is [case] and is_easy_to_read(case.facts) and (case.facts.size == 1 or frames.size > 3)
  if frames.size == 1 or (frames.size <= most_spelled_out and not is_plain) {
    return "is {frames.map(frame => frame_words(frame, at)).join(", or ")}"
  }

  clauses = cases.flat_map(case => clauses_for(case, at))
  if clauses.size > 1 { "either {clauses.join(", or ")}" } else { clauses.join("") }
}
