// The ways that one bowler's frames might still have gone.
import ./bowling { Frame, FrameIndex, Game, frame_count, last_frame, legal_frames }
import ./marks { Ball, Mark, mark_of }
import ./sheet { Cell, Line }

// A proof can't see inside a constant, so the type says what this one holds.
type LegalFrames { early: List<Frame>, last: List<Frame> }
  claim every frame: Frame { @early.has(frame) == frame.is_legal(0) }
  claim every frame: Frame { @last.has(frame) == frame.is_legal(last_frame) }

fn LegalFrames.new() -> LegalFrames {
  LegalFrames { early: legal_frames(0), last: legal_frames(last_frame) }
}

const legal = LegalFrames()

pub fn legal_at(at: FrameIndex) -> [Frame] {
  if at == last_frame { legal.last } else { legal.early }
}

pub data Options { frames: List<List<Frame>> } where frames.size == frame_count

pub spec fn Options.allow(self, game: Game) -> Bool {
  every at in 0..frame_count { @frames[at].has(game.frames[at]) }
}

// Whether this game is the only one left.
pub spec fn Options.are_just(self, game: Game) -> Bool {
  @allow(game) and every at in 0..frame_count {
    every frame in @frames[at] { frame == game.frames[at] }
  }
}

fn frames_matching(cell: Cell, at: FrameIndex) -> List<Frame> {
  claim every frame: Frame {
    result.has(frame) == (frame.is_legal(at) and cell.matches(frame, at))
  }

  legal_at(at).filter(frame => cell.matches(frame, at))
}

// Whether these are all the legal frames that would be written with the line's marks, and no
// others.
pub spec fn Options.mirror(self, line: Line) -> Bool {
  every at, cell in line.cells {
    every frame: Frame {
      @frames[at].has(frame) == (frame.is_legal(at) and cell.matches(frame, at))
    }
  }
}

// What the marks on a line leave open, before any sum is done.
pub fn Options.of(line: Line) -> Options {
  claim result.mirror(line)
  claim every game: Game {
    if line.fits(game) { result.allow(game) }
  }

  Options { frames: List.filled_by(frame_count, at => frames_matching(line.cells[at], at)) }
}

// Both ends are included.
pub data Range { low: Int, high: Int }

pub fn Range.has(self, number: Int) -> Bool { @low <= number <= @high }

pub fn Range.exact(self) -> Int? {
  if @low == @high { @low } else { none }
}

// The fewest and the most pins that may have fallen in a frame.
pub fn Options.pins(self, at: FrameIndex) -> Range {
  claim every frame in @frames[at] { result.has(frame.pins()) }
  claim @frames[at].is_empty() or any frame in @frames[at] { frame.pins() == result.low }
  claim @frames[at].is_empty() or any frame in @frames[at] { frame.pins() == result.high }
  claim 0 <= result.low <= 30 and 0 <= result.high <= 30

  var low = 30, high = 0
  for frame in @frames[at] {
    low = min(low, frame.pins())
    high = max(high, frame.pins())
  }

  Range { low, high }
}

// The mark in a box, if every option agrees on it.
pub fn Options.settled_mark(self, at: FrameIndex, ball: Ball) -> Mark? {
  claim every game: Game {
    if @allow(game) and result is some(mark) { mark == mark_of(game.frames[at], at, ball) }
  }

  mark = mark_of(try @frames[at].first(), at, ball)
  if @frames[at].all(frame => mark_of(frame, at, ball) == mark) { mark } else { none }
}
