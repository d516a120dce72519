// How a frame came by its score. This is the unit that the bonus arithmetic is done in.
import ./bowling { Frame, FrameIndex, Game, Pins, last_frame }

// A `double` is a strike whose next roll is a strike too, and holds the roll after that. The `last`
// frame earns no bonus, since its extra rolls are its own.
pub type Scoring = open(Pins) | spare(Pins) | strike(Pins) | double(Pins) | last(Points)

pub type Points = Int where 0 <= it <= 30

pub fn Scoring.points(self) -> Points {
  match self {
    :open(pins) => pins
    :spare(bonus) | :strike(bonus) => 10 + bonus
    :double(bonus) => 20 + bonus
    :last(pins) => pins
  }
}

// Whether `frame` could have been bowled `later` frames after the one at `at`, which scored this
// way. A scoring says nothing of the frames that it doesn't reach.
pub fn Scoring.admits(self, at: Int, later: Int, frame: Frame) -> Bool {
  match self {
    :open(pins) if later == 0 => frame.is_open() and frame.pins() == pins
    :last(pins) if later == 0 => frame.pins() == pins
    :spare(_) if later == 0 => frame.is_spare()
    :spare(bonus) if later == 1 => frame.first == bonus
    :strike(_) | :double(_) if later == 0 => frame.is_strike()
    :strike(bonus) if later == 1 => not frame.is_strike() and frame.first + frame.second == bonus
    :double(bonus) if later == 1 =>
      frame.is_strike() and (at + 1 < last_frame or frame.second == bonus)
    :double(bonus) if later == 2 => frame.first == bonus
    else => true
  }
}

// Lists every way that a frame can score.
pub fn scorings(at: FrameIndex) -> List<Scoring> {
  claim every game: Game { result.has(scoring_of(game, at)) }

  if at == last_frame { return List.filled_by(31, pins => Scoring.last(pins)) }
  opens = List.filled_by(10, pins => Scoring.open(pins))
  spares = List.filled_by(11, bonus => Scoring.spare(bonus))
  strikes = List.filled_by(11, bonus => Scoring.strike(bonus))
  doubles = List.filled_by(11, bonus => Scoring.double(bonus))
  opens + spares + strikes + doubles
}

pub fn scoring_of(game: Game, at: FrameIndex) -> Scoring {
  claim result.points() == game.score(at)
  claim every other, frame in game.frames { result.admits(at, other - at, frame) }

  frame = game.frames[at]
  if at == last_frame { return :last(frame.pins()) }
  if frame.is_open() { return :open(frame.pins()) }
  next = game.frames[at + 1]
  if frame.is_spare() { return :spare(next.first) }
  if not next.is_strike() { return :strike(next.first + next.second) }
  :double(if at + 1 == last_frame { next.second } else { game.frames[at + 2].first })
}
