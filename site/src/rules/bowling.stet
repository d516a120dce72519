// The rules of ten-pin bowling: which frames are legal, and what they score.

pub const frame_count = 10
pub const last_frame = 9

// Frames are counted from 0 in the code, and from 1 on the page.
pub type FrameIndex = Int where 0 <= it < frame_count
pub type Pins = Int where 0 <= it <= 10

// A ball that isn't rolled counts as 0 here, so only the last frame has a `third` above 0.
pub data Frame { first: Pins, second: Pins = 0, third: Pins = 0 }

pub fn Frame.is_strike(self) -> Bool { @first == 10 }
pub fn Frame.is_spare(self) -> Bool { @first < 10 and @first + @second == 10 }
pub fn Frame.is_open(self) -> Bool { @first + @second < 10 }

// All the pins that fell in this frame, which is what the pin machine counts.
pub fn Frame.pins(self) -> Int { @first + @second + @third }

pub fn Frame.is_legal(self, at: FrameIndex) -> Bool {
  // Nobody knocks down a pin that's already down.
  claim if result and @first < 10 { @first + @second <= 10 }
  claim if result and @first == 10 and @second < 10 { @second + @third <= 10 }

  // Only a strike or a spare in the last frame earns extra rolls.
  claim if result and (at < last_frame or @is_open()) { @pins() <= 10 and @third == 0 }

  if at < last_frame { return @first + @second <= 10 and @third == 0 }
  if @is_strike() { return @second == 10 or @second + @third <= 10 }
  @is_spare() or (@is_open() and @third == 0)
}

// Lists every three numbers of pins, legal or not.
fn any_frames() -> List<Frame> {
  claim every frame: Frame { result.has(frame) }

  frames =
    List.filled_by(11 * 11 * 11, n => Frame { first: n / 121, second: n / 11 % 11, third: n % 11 })
  prove every frame: Frame {
    frames[frame.first * 121 + frame.second * 11 + frame.third] == frame
  }

  frames
}

// Lists every way to bowl one frame.
pub fn legal_frames(at: FrameIndex) -> List<Frame> {
  claim every frame: Frame { result.has(frame) == frame.is_legal(at) }

  any_frames().filter(frame => frame.is_legal(at))
}

// One bowler's ten frames.
pub type Game { pub readonly frames: List<Frame> }
  claim @frames.size == frame_count
  claim every at in 0..frame_count { @frames[at].is_legal(at) }

pub fn Game.of(frames: [Frame]) -> Game? {
  claim (result is not none)
    == (frames.size == frame_count and every at in 0..frame_count { frames[at].is_legal(at) })
  claim if result is some(game) { game.frames == frames }

  if frames.size != frame_count { return none }
  for at, frame in frames {
    if not frame.is_legal(at) { return none }
  }

  Game { frames: frames.list() }
}

// The balls that were really rolled in a frame.
spec fn Game.rolls_in(self, at: Int) -> [Int] {
  frame = @frames.get(at) else return []
  if at == last_frame and not frame.is_open() { return [frame.first, frame.second, frame.third] }
  if frame.first == 10 { [10] } else { [frame.first, frame.second] }
}

// The rule as a rule book has it. Each frame has at least one roll, so three frames are enough.
spec fn Game.score_by_the_book(self, at: FrameIndex) -> Int {
  rolls = @rolls_in(at) + @rolls_in(at + 1) + @rolls_in(at + 2)
  if rolls[0] == 10 { return 10 + rolls[1] + rolls[2] }
  if rolls[0] + rolls[1] == 10 { 10 + rolls[2] } else { rolls[0] + rolls[1] }
}

// What one frame adds to the running total.
pub fn Game.score(self, at: FrameIndex) -> Int {
  claim result == @score_by_the_book(at)
  claim 0 <= result <= 30

  frame = @frames[at]
  if at == last_frame or frame.is_open() { return frame.pins() }
  next = @frames[at + 1]
  if frame.is_spare() { return 10 + next.first }
  if next.is_strike() and at + 1 < last_frame { return 20 + @frames[at + 2].first }
  10 + next.first + next.second
}

// What the frames before `end` score together.
pub spec fn Game.total_before(self, end: Int) -> Int {
  claim 0 <= result <= 300 and result <= 30 * max(end, 0)

  if 0 < end <= frame_count { @total_before(end - 1) + @score(end - 1) } else { 0 }
}

// The running total that's written under a frame.
pub fn Game.total(self, at: FrameIndex) -> Int {
  claim result == @total_before(at + 1)

  var total = 0
  for earlier in 0..at + 1 { total += @score(earlier) }

  total
}
