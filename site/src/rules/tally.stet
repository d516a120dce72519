// One frame's sum, as far as the marks go, such as 10 + 7 + ? for a strike.
import ./bowling { Frame, FrameIndex, last_frame }
import ./marks { Ball }
import ./options { Options }

pub data Roll { frame: FrameIndex, ball: Ball }

// A strike or a spare in the last frame is `extra`, since it earns rolls and not a bonus.
pub type Kind = unknown | open | spare | strike | extra

// A term is none until its roll is known. `bonus` has the later rolls that are known to count.
pub data Tally { kind: Kind, terms: List<Int?>, bonus: List<Roll> = [] }

fn kind_of(frame: Frame, at: FrameIndex) -> Kind {
  if frame.is_open() { return :open }
  if at == last_frame { return :extra }
  if frame.is_strike() { :strike } else { :spare }
}

// What every one of the frames gives, if they all give the same.
fn agreed<T: Equal + Copy + Owned>(frames: [Frame], measure: fn(Frame) -> T) -> T? {
  first = measure(try frames.first())
  if frames.all(frame => measure(frame) == first) { first } else { none }
}

fn pins_of(options: Options, roll: Roll) -> Int? {
  agreed(
    options.frames[roll.frame],
    frame => Int([frame.first, frame.second, frame.third][roll.ball]),
  )
}

// The rolls that follow a strike. The second has no place until the first is known.
fn rolls_after_strike(options: Options, at: FrameIndex) -> List<Roll> {
  next = Roll { frame: at + 1, ball: 0 }
  skips_a_box = agreed(options.frames[at + 1], frame => frame.is_strike() and at + 1 < last_frame)
  match skips_a_box {
    some(true) => [next, Roll { frame: at + 2, ball: 0 }]
    some(false) => [next, Roll { ..next, ball: 1 }]
    none => [next]
  }
}

pub fn Tally.of(options: Options, at: FrameIndex) -> Tally {
  kind = agreed(options.frames[at], frame => kind_of(frame, at)) else :unknown
  if kind is not (:spare | :strike) {
    rolls = if kind == :extra { 3 } else { 2 }
    return Tally {
      kind,
      terms: List.filled_by(rolls, ball => pins_of(options, Roll { frame: at, ball })),
    }
  }

  bonus: List<Roll> = if kind == :spare {
    [Roll { frame: at + 1, ball: 0 }]
  } else {
    rolls_after_strike(options, at)
  }

  var terms: List<Int?> = [10]
  terms.append(bonus.map(roll => pins_of(options, roll)))
  if kind == :strike and bonus.size == 1 { terms.push(none) }
  Tally { kind, terms, bonus }
}
