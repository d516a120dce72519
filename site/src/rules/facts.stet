// Boils a frame's options down to a few facts that can be put in words.
import ./bowling { Frame, FrameIndex, last_frame }
import ./options { legal_at }

pub type Opening = open | spare | strike

// The things that can be said of a frame. An `opening` is measured by its place in `Opening.all`.
pub type Aspect = opening | pins | first | first_two | second | third

fn opening_of(frame: Frame) -> Opening {
  if frame.is_strike() { :strike } else if frame.is_spare() { :spare } else { :open }
}

// A ball that isn't rolled has no measure, since a hint would be wrong to call it a 0.
fn measure(frame: Frame, at: FrameIndex, aspect: Aspect) -> Int? {
  match aspect {
    :first_two | :second if frame.is_strike() and at < last_frame => none
    :third if frame.is_open() or at < last_frame => none
    :opening => Int(opening_of(frame))
    :pins => frame.pins()
    :first => frame.first
    :first_two => frame.first + frame.second
    :second => frame.second
    :third => frame.third
  }
}

// An aspect of the frame has one of these values, which are in order.
pub data Fact { aspect: Aspect, values: List<Int> }

fn Fact.holds_for(self, frame: Frame, at: FrameIndex) -> Bool {
  measure(frame, at, @aspect) is some(value) and @values.has(value)
}

fn fitting(facts: [Fact], at: FrameIndex) -> Int {
  legal_at(at).count(frame => facts.all(fact => fact.holds_for(frame, at)))
}

// The facts that are true of all these frames, less any that the others imply.
fn shared_facts(frames: [Frame], at: FrameIndex) -> List<Fact> {
  var facts = Aspect.all
    .map(aspect => Fact {
      aspect,
      values: Set.of(frames.filter_map(frame => measure(frame, at, aspect))).keys().sorted(),
    })
    .filter(fact => frames.all(frame => fact.holds_for(frame, at)))

  tightest = fitting(facts, at)

  // The vaguest facts are the first to go, and then the ones that read least well.
  for vague in facts.sorted_by(
    fact => (fact.aspect == :opening, -fact.values.size, -Int(fact.aspect))
  ) {
    fewer = facts.filter(fact => fact != vague)
    if fitting(fewer, at) == tightest { facts = fewer }
  }

  facts
}

// A reader can hold one choice of values in mind, but not several that depend on each other.
pub fn is_easy_to_read(facts: [Fact]) -> Bool { facts.count(fact => fact.values.size > 1) <= 1 }

// Each of the frames has all the facts in one of these lists. Openings get a list each if that says
// more, as for "a strike, or a spare that starts with 7".
pub fn describe(frames: [Frame], at: FrameIndex) -> List<List<Fact>> {
  together = shared_facts(frames, at)
  if fitting(together, at) == frames.size and is_easy_to_read(together) { return [together] }

  Opening.all
    .map(opening => frames.filter(frame => opening_of(frame) == opening))
    .filter(group => not group.is_empty())
    .map(group => shared_facts(group, at))
}
