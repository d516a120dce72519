// Finds a short chain of sums that settles a box which is still empty.
import ./bowling { Game, frame_count }
import ./knowledge { Clue, Knowledge, clues_on }
import ./marks { Mark, mark_of }
import ./sheet { Box, Place, boxes_in }

pub data Answer { box: Box, mark: Mark }

// Doing these sums in order settles a box at the `target`. There are none if its own marks do.
pub data Chain { target: Place, clues: List<Clue> }

// The empty boxes of one frame that are now settled.
pub fn answers_at(known: Knowledge, place: Place) -> List<Answer> {
  claim every answer in result {
    known.sheet.has(answer.box) and known.sheet.mark(answer.box) is none
  }

  claim every team: List<Game> {
    if known.sheet.fits(team) {
      every answer in result { answer.is_true(team) }
    }
  }

  boxes_in(place).filter_map(box => answer_for(known, box))
}

pub spec fn Answer.is_true(self, team: [Game]) -> Bool {
  @box.bowler < team.size
    and @mark == mark_of(team[@box.bowler].frames[@box.frame], @box.frame, @box.ball)
}

fn answer_for(known: Knowledge, box: Box) -> Answer? {
  mark = try known.settled_mark(box)
  if known.sheet.mark(box) is not none or mark == :unused { return none }
  Answer { box, mark }
}

fn places(bowlers: Size) -> List<Place> {
  claim every place: Place { result.has(place) == (place.bowler < bowlers) }

  all = List.filled_by(bowlers * frame_count, n => Place {
    bowler: n / frame_count,
    frame: n % frame_count,
  })

  prove every place: Place {
    if place.bowler < bowlers { all[place.bowler * frame_count + place.frame] == place }
  }

  all
}

pub fn answered_places(known: Knowledge) -> List<Place> {
  places(known.lines.size).filter(place => not answers_at(known, place).is_empty())
}

// Whether a clue takes any notice of what's known at a place.
pub fn reads(clue: Clue, place: Place) -> Bool {
  match clue {
    :totals(bowler, span) => bowler == place.bowler and span.from <= place.frame < span.reach()
    :count(_, frame) => frame == place.frame
  }
}

pub fn narrowed_places(before: Knowledge, after: Knowledge) -> List<Place> {
  places(before.lines.size).filter(
    place => (after.lines[place.bowler].frames[place.frame].size
      < before.lines[place.bowler].frames[place.frame].size)
  )
}

pub fn after_learning(start: Knowledge, clues: [Clue], most_ways: Int) -> Knowledge {
  claim result.sheet == start.sheet

  var known = copy start
  for clue in clues { _ = known.learn(clue, most_ways) }
  known
}

// Finds the shortest chain that it can, and among those the nearest. It's none if nothing is left
// that can be settled.
pub fn find_chain(start: Knowledge, near: Box, most_ways: Int) -> Chain? {
  try chains_to_choose_from(start, most_ways).min_by(
    chain => (
      chain.clues.size,
      (chain.target.frame - near.frame).abs() + (Int(chain.target.bowler) - near.bowler).abs(),
    )
  )
}

fn chains_to_choose_from(start: Knowledge, most_ways: Int) -> List<Chain> {
  given = answered_places(start).map(target => Chain { target, clues: [] })
  if not given.is_empty() { return given }

  single = clues_on(start.sheet).flat_map(
    clue => (answered_places(after_learning(start, [clue], most_ways))
      .map(target => Chain { target, clues: [clue] }))
  )
  if single.is_empty() { longer_chains(start, most_ways) } else { single }
}

type Lesson { clue: Clue, narrowed: List<Place> }

// Goes round all the clues until something is settled, and then works back to what that needed.
fn longer_chains(start: Knowledge, most_ways: Int) -> List<Chain> {
  var known = copy start, lessons = List<Lesson>()
  loop {
    lesson_count = lessons.size
    for clue in clues_on(start.sheet) {
      before = copy known
      if known.learn(clue, most_ways) {
        lessons.push(Lesson { clue, narrowed: narrowed_places(before, known) })
      }
    }

    targets = answered_places(known)
    if not targets.is_empty() or lessons.size == lesson_count {
      return targets.map(target => shortened(start, traced_back(lessons, target), most_ways))
    }
  }
}

// Keeps the lessons that the target might rest on.
fn traced_back(lessons: [Lesson], target: Place) -> Chain {
  var clues = List<Clue>()
  for lesson in reverse lessons {
    if lesson.narrowed.any(place => place == target or clues.any(later => reads(later, place))) {
      clues.push(lesson.clue)
    }
  }

  Chain { target, clues: clues.reversed() }
}

// Drops each clue that the chain can do without.
fn shortened(start: Knowledge, take chain: Chain, most_ways: Int) -> Chain {
  for i in reverse 0..chain.clues.size {
    fewer = chain.clues[..i].list() + chain.clues[i + 1..].list()
    if not answers_at(after_learning(start, fewer, most_ways), chain.target).is_empty() {
      chain.clues = fewer
    }
  }

  chain
}
