// What a scorer writes in the small boxes of a frame.
import json { Json }
import ./bowling { Frame, FrameIndex, last_frame }

pub type Ball = Int where 0 <= it <= 2

// A box is left `unused` after a strike, and when the last frame earns no third roll.
pub type Mark = pins(Int) | spare | strike | unused
pub Mark is Json

// Whether it's what a scorer writes for some ball.
pub spec fn Mark.is_roll(self) -> Bool { self is :pins(0..=9) | :spare | :strike }

pub fn box_count(at: FrameIndex) -> Int {
  if at == last_frame { 3 } else { 2 }
}

pub fn Mark.symbol(self) -> Text {
  match self {
    :pins(0) => "–"
    :pins(count) => "{count}"
    :spare => "/"
    :strike => "X"
    :unused => ""
  }
}

fn on_full_rack(pins: Int) -> Mark {
  if pins == 10 { :strike } else { :pins(pins) }
}

fn after(fallen: Int, pins: Int) -> Mark {
  if fallen + pins == 10 { :spare } else { :pins(pins) }
}

pub fn mark_of(frame: Frame, at: FrameIndex, ball: Ball) -> Mark {
  if ball == 0 { return on_full_rack(frame.first) }
  if ball == 1 {
    if not frame.is_strike() { return after(frame.first, frame.second) }
    return if at == last_frame { on_full_rack(frame.second) } else { :unused }
  }

  if at < last_frame or frame.is_open() { return :unused }
  if frame.is_strike() and frame.second < 10 { return after(frame.second, frame.third) }
  on_full_rack(frame.third)
}

// Whether a box's pencil marks leave room for what was written there. They say nothing of whether a
// ball was rolled.
pub fn allows(candidates: [Mark], mark: Mark) -> Bool {
  candidates.is_empty() or mark == :unused or candidates.has(mark)
}

// The marks lose nothing, so to recover them is to recover the rolls.
pub proof fn marks_tell_frames_apart(a: Frame, b: Frame, at: FrameIndex) {
  require a.is_legal(at), b.is_legal(at)
  require mark_of(a, at, 0) == mark_of(b, at, 0), mark_of(a, at, 1) == mark_of(b, at, 1)
  require at < last_frame or mark_of(a, at, 2) == mark_of(b, at, 2)
  claim a == b
}

// A frame as it's written, such as "7/".
pub fn written(frame: Frame, at: FrameIndex) -> Text {
  var text = ""
  for ball in 0..box_count(at) { text.add(mark_of(frame, at, ball).symbol()) }
  text
}
