// What has been worked out about a sheet so far. The puzzle maker and the hints both reason here.
import ./bowling { Frame, FrameIndex, Game, frame_count }
import ./counts { all_allow, pins_left }
import ./marks { Mark, allows, mark_of }
import ./options { Options }
import ./sheet { Box, Sheet }
import ./spans { Span, spans_of, ways_to_score }

// One sum that can be done: a bowler's totals over a span, or their share of the machine's count.
pub type Clue = totals(bowler: Size, span: Span) | count(bowler: Size, frame: FrameIndex)

pub fn clues_on(sheet: Sheet) -> List<Clue> {
  var clues = List<Clue>()
  for bowler, line in sheet.lines {
    for span in spans_of(line) { clues.push(:totals(bowler, span)) }
  }

  for frame in 0..frame_count {
    for bowler in 0..sheet.lines.size { clues.push(:count(bowler, frame)) }
  }

  clues
}

pub type Knowledge { pub readonly sheet: Sheet, pub readonly lines: List<Options> }
  claim @lines.size == @sheet.lines.size
  // No deduction ever rules out games that fit the sheet.
  claim every team: List<Game> {
    if @sheet.fits(team) { all_allow(@lines, team) }
  }

pub fn Knowledge.new(sheet: Sheet) -> Knowledge {
  claim result.sheet == sheet
  claim every bowler, line in sheet.lines { result.lines[bowler].mirror(line) }

  Knowledge { sheet, lines: sheet.lines.map(line => Options.of(line)) }
}

// Rules out what a clue forbids, and returns whether that was anything. Totals that can be made in
// more than `most_ways` ways are passed over, as they would be by a person.
pub fn Knowledge.learn(edit self, clue: Clue, most_ways: Int) -> Bool {
  claim @sheet == old @sheet

  match clue {
    :totals(bowler, span) => @learn_totals(bowler, span, most_ways)
    :count(bowler, frame) => @learn_count(bowler, frame)
  }
}

fn Knowledge.learn_totals(edit self, bowler: Size, span: Span, most_ways: Int) -> Bool {
  claim @sheet == old @sheet

  points = span.points(@sheet.lines[bowler]) else return false
  ways = ways_to_score(points, span, @lines[bowler]) else return false
  if ways.size > most_ways { return false }

  var has_learned = false
  for at in span.from..span.reach() {
    kept = @lines[bowler].frames[at].filter(frame => ways.any(way => way.admits(at, frame)))
    if @narrow(bowler, at, kept) { has_learned = true }
  }

  has_learned
}

fn Knowledge.learn_count(edit self, bowler: Size, at: FrameIndex) -> Bool {
  claim @sheet == old @sheet

  left = pins_left(@lines, bowler, at, @sheet.counts[at])
  kept = @lines[bowler].frames[at].filter(frame => left.has(frame.pins()))
  @narrow(bowler, at, kept)
}

// Rules out the rolls that a box's pencil marks leave out. They have to have been checked first.
pub fn Knowledge.heed(edit self, box: Box, candidates: [Mark]) {
  require box.bowler < @lines.size
  proved require every team: List<Game> {
    if @sheet.fits(team) {
      allows(candidates, mark_of(team[box.bowler].frames[box.frame], box.frame, box.ball))
    }
  }

  claim @sheet == old @sheet

  kept = @lines[box.bowler].frames[box.frame].filter(
    frame => allows(candidates, mark_of(frame, box.frame, box.ball))
  )
  _ = @narrow(box.bowler, box.frame, kept)
}

// This is the only place where options are dropped.
fn Knowledge.narrow(edit self, bowler: Size, at: FrameIndex, take kept: List<Frame>) -> Bool {
  require bowler < @lines.size
  proved require every team: List<Game> {
    if @sheet.fits(team) { kept.has(team[bowler].frames[at]) }
  }

  claim @sheet == old @sheet

  is_narrower = kept.size < @lines[bowler].frames[at].size
  @lines[bowler].frames[at] = kept
  is_narrower
}

// Goes over the clues until none has any more to tell.
pub fn Knowledge.learn_all(edit self, most_ways: Int) {
  claim @sheet == old @sheet

  clues = clues_on(@sheet)
  var has_learned = true
  while has_learned {
    has_learned = false
    for clue in clues {
      if @learn(clue, most_ways) { has_learned = true }
    }
  }
}

pub fn Knowledge.is_complete(self) -> Bool {
  claim every one: List<Game> {
    every other: List<Game> {
      if result and @sheet.fits(one) and @sheet.fits(other) { one == other }
    }
  }

  @lines.all(line => line.frames.all(frames => frames.size == 1))
}

pub fn Knowledge.settled_mark(self, box: Box) -> Mark? {
  @lines[box.bowler].settled_mark(box.frame, box.ball)
}
