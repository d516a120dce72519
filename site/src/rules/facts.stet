// Boils a frame's options down to a few facts that can be put in words.
import ./bowling { Frame, FrameIndex }
import ./options { legal_at }

pub type Opening = open | spare | strike

// The things that can be said of a frame. An `opening` is measured by its place in `Opening.all`.
pub type Aspect = opening | pins | first | first_two | second | third

fn opening_of(frame: Frame) -> Opening {
  if frame.is_strike() { :strike } else if frame.is_spare() { :spare } else { :open }
}

fn measure(frame: Frame, aspect: Aspect) -> Int {
  match aspect {
    :opening => Int(opening_of(frame))
    :pins => frame.pins()
    :first => frame.first
    :first_two => frame.first + frame.second
    :second => frame.second
    :third => frame.third
  }
}

// An aspect of the frame has one of these values, which are in order.
pub data Fact { aspect: Aspect, values: List<Int> }

fn Fact.holds_for(self, frame: Frame) -> Bool { @values.has(measure(frame, @aspect)) }

fn fitting(facts: [Fact], at: FrameIndex) -> Int {
  legal_at(at).count(frame => facts.all(fact => fact.holds_for(frame)))
}

// The facts that are true of all these frames, less any that the others imply.
fn shared_facts(frames: [Frame], at: FrameIndex) -> List<Fact> {
  var facts = Aspect.all.map(aspect => Fact {
    aspect,
    values: Set.of(frames.map(frame => measure(frame, aspect))).keys().sorted(),
  })

  tightest = fitting(facts, at)

  // The vaguest facts are the first to go, and then the ones that read least well.
  for vague in facts.sorted_by(
    fact => (fact.aspect == :opening, -fact.values.size, -Int(fact.aspect))
  ) {
    fewer = facts.filter(fact => fact != vague)
    if fitting(fewer, at) == tightest { facts = fewer }
  }

  facts
}

// A reader can hold one choice of values in mind, but not several that depend on each other.
pub fn is_easy_to_read(facts: [Fact]) -> Bool { facts.count(fact => fact.values.size > 1) <= 1 }

// Each of the frames has all the facts in one of these lists. Openings get a list each if that says
// more, as for "a strike, or a spare that starts with 7".
pub fn describe(frames: [Frame], at: FrameIndex) -> List<List<Fact>> {
  together = shared_facts(frames, at)
  if fitting(together, at) == frames.size and is_easy_to_read(together) { return [together] }

  Opening.all
    .map(opening => frames.filter(frame => opening_of(frame) == opening))
    .filter(group => not group.is_empty())
    .map(group => shared_facts(group, at))
}
