// Boils a frame's options down to a few facts that can be put in words, and that lose nothing.
// views/phrases.stet chooses the words.
import ./bowling { Frame, FrameIndex, last_frame }
import ./options { legal_at }

pub type Opening = open | spare | strike

// The things that can be said of a frame. An `opening` is measured by its place in `Opening.all`.
pub type Aspect = opening | pins | first | first_two | second | third

fn opening_of(frame: Frame) -> Opening {
  if frame.is_strike() { :strike } else if frame.is_spare() { :spare } else { :open }
}

// A ball that isn't rolled has no measure, since a hint would be wrong to call it a 0.
fn measure(frame: Frame, at: FrameIndex, aspect: Aspect) -> Int? {
  match aspect {
    :first_two | :second if frame.is_strike() and at < last_frame => none
    :third if frame.is_open() or at < last_frame => none
    :opening => Int(opening_of(frame))
    :pins => frame.pins()
    :first => frame.first
    :first_two => frame.first + frame.second
    :second => frame.second
    :third => frame.third
  }
}

// An aspect of the frame has one of these values, which are in order.
pub data Fact { aspect: Aspect, values: List<Int> }

fn Fact.holds_for(self, frame: Frame, at: FrameIndex) -> Bool {
  measure(frame, at, @aspect) is some(value) and @values.has(value)
}

fn fits(frame: Frame, facts: [Fact], at: FrameIndex) -> Bool {
  facts.all(fact => fact.holds_for(frame, at))
}

fn fitting(facts: [Fact], at: FrameIndex) -> Int {
  legal_at(at).count(frame => fits(frame, facts, at))
}

fn values_of(frames: [Frame], at: FrameIndex, aspect: Aspect) -> List<Int> {
  Set.of(frames.filter_map(frame => measure(frame, at, aspect))).keys().sorted()
}

// The facts that are true of all these frames, less any that the others imply.
fn shared_facts(frames: [Frame], at: FrameIndex) -> List<Fact> {
  var facts = Aspect.all
    .map(aspect => Fact { aspect, values: values_of(frames, at, aspect) })
    .filter(fact => frames.all(frame => fact.holds_for(frame, at)))

  tightest = fitting(facts, at)

  // The vaguest facts are the first to go, and then the ones that read least well.
  for vague in facts.sorted_by(
    fact => (fact.aspect == :opening, -fact.values.size, -Int(fact.aspect))
  ) {
    fewer = facts.filter(fact => fact != vague)
    if fitting(fewer, at) == tightest { facts = fewer }
  }

  facts
}

fn grouped_by(aspect: Aspect, frames: [Frame], at: FrameIndex) -> List<List<Frame>> {
  values_of(frames, at, aspect)
    .map(value => frames.filter(frame => measure(frame, at, aspect) == value))
}

// Some of a frame's options, and the facts that they share.
pub type Case { pub readonly frames: List<Frame>, pub readonly facts: List<Fact> }

fn Case.of(frames: [Frame], at: FrameIndex) -> Case {
  Case { frames: frames.list(), facts: shared_facts(frames, at) }
}

// How easily a case's facts read. A reader can hold one choice of values in mind, but not several
// that depend on each other.
pub type Clarity =
  | one_fact  // "starts with 8 or 9"
  | plain     // "is open and starts with 8 or 9"
  | tangled   // "has 8 to 11 pins in all and starts with 8 or 9"

pub fn Case.clarity(self) -> Clarity {
  if @facts.size == 1 { return :one_fact }
  if @facts.count(fact => fact.values.size > 1) <= 1 { :plain } else { :tangled }
}

fn Case.excludes(self, ruled_out: [Frame], at: FrameIndex) -> Bool {
  not ruled_out.any(frame => fits(frame, @facts, at))
}

// Sorts the frames into cases, none of whose facts fit a frame that's `ruled_out`. They stay in one
// case if its facts fit no other legal frame, and aren't tangled.
pub fn sort_into_cases(frames: [Frame], ruled_out: [Frame], at: FrameIndex) -> List<Case> {
  together = Case.of(frames, at)
  if fitting(together.facts, at) == frames.size and together.clarity() != :tangled {
    return [together]
  }

  // Strikes are kept out of the other cases, as in "starts with 9, or is a strike".
  cases_for(frames.filter(frame => not frame.is_strike()), ruled_out, at)
    + cases_for(frames.filter(frame => frame.is_strike()), ruled_out, at)
}

// Each opening gets a case if that says enough, as for "a strike, or a spare that starts with 7".
fn cases_for(frames: [Frame], ruled_out: [Frame], at: FrameIndex) -> List<Case> {
  by_opening = grouped_by(:opening, frames, at).map(group => Case.of(group, at))
  if by_opening.all(case => case.excludes(ruled_out, at)) { return by_opening }

  // Lone frames go last, as exceptions.
  overlapping_cases(frames, ruled_out, at)
    .sorted_by(case => (case.frames.size == 1, case.frames[0].first, case.frames[0].second))
}

// Covers the frames with the widest cases first, as for "has 3 pins in all, or starts with 3".
fn overlapping_cases(frames: [Frame], ruled_out: [Frame], at: FrameIndex) -> List<Case> {
  choices = (grouped_by(:opening, frames, at) + [frames.list()])
    .flat_map(group => Aspect.all.flat_map(aspect => grouped_by(aspect, group, at)))
    .map(group => Case.of(group, at))
    .filter(case => case.excludes(ruled_out, at))
  var cases = List<Case>(), left = frames.list()
  while not left.is_empty() {
    widest = choices
        .filter(case => case.frames.any(frame => left.has(frame)))
        .min_by(case => (-case.frames.count(frame => left.has(frame)), case.facts.size))
      else panic("frames that open alike and differ only in their last roll are always a choice")

    // A case repeats frames that are already covered only if that saves words.
    new_part = Case.of(left.filter(frame => widest.frames.has(frame)), at)
    plainest = if widest.facts.size < new_part.facts.size { widest } else { new_part }
    left.retain(frame => not widest.frames.has(frame))
    add_case(edit cases, plainest, ruled_out, at)
  }

  cases
}

// Joins it to an earlier case if one fact does for both, as for "starts with 8 or 9".
fn add_case(edit cases: List<Case>, take case: Case, ruled_out: [Frame], at: FrameIndex) {
  for edit earlier in cases {
    both = Case.of(Set.of(earlier.frames + copy case.frames).keys(), at)
    if both.facts.size == 1 and both.excludes(ruled_out, at) {
      earlier = both
      return
    }
  }

  cases.push(case)
}
