// A team's score sheet as evidence: whatever can still be read, and the pin machine's counts.
import json { Json }
import ./bowling { Frame, FrameIndex, Game, frame_count, last_frame }
import ./marks { Ball, Mark, box_count, mark_of }

// One of the small boxes that hold a roll.
pub data Box { bowler: Size, frame: FrameIndex, ball: Ball }
pub Box is Json

// One bowler's frame.
pub data Place { bowler: Size, frame: FrameIndex }

pub fn Box.place(self) -> Place { Place { bowler: @bowler, frame: @frame } }

// What's written at a place. Whatever has been washed away is none.
pub data Cell { marks: [Mark?; 3], total: Int? }

pub data Line { cells: List<Cell> } where cells.size == frame_count

// `counts` has the pins that the whole team knocked down in each frame.
pub data Sheet { lines: List<Line>, counts: List<Int> } where counts.size == frame_count

// Whether a frame would be written with the marks that can be read here.
pub fn Cell.matches(self, frame: Frame, at: FrameIndex) -> Bool {
  @shows(frame, at, 0) and @shows(frame, at, 1) and @shows(frame, at, 2)
}

fn Cell.shows(self, frame: Frame, at: FrameIndex, ball: Ball) -> Bool {
  mark = @marks[ball] else return true
  mark == mark_of(frame, at, ball)
}

// Whether this has all that could be read in `before`.
pub spec fn Cell.keeps(self, before: Cell) -> Bool {
  @total == before.total and every ball in 0..3 {
    before.marks[ball] is none or @marks[ball] == before.marks[ball]
  }
}

pub spec fn Line.fits(self, game: Game) -> Bool {
  every at in 0..frame_count {
    cell = @cells[at]
    cell.matches(game.frames[at], at)
      and (cell.total is none or cell.total == game.total_before(at + 1))
  }
}

// Whether these games agree with all of the evidence. This is what it means to solve a sheet.
pub spec fn Sheet.fits(self, team: [Game]) -> Bool {
  team.size == @lines.size
    and every bowler in 0..team.size { @lines[bowler].fits(team[bowler]) }
    and every at in 0..frame_count { @counts[at] == team.sum(game => game.frames[at].pins()) }
}

fn Line.of(game: Game) -> Line {
  claim result.fits(game)
  claim every other: Game {
    if result.fits(other) { other == game }
  }

  Line {
    cells: List.filled_by(frame_count, at => Cell {
      marks: [
        mark_of(game.frames[at], at, 0),
        mark_of(game.frames[at], at, 1),
        mark_of(game.frames[at], at, 2),
      ],
      total: game.total(at),
    }),
  }
}

// The sheet as it was before the spill.
pub fn Sheet.of(team: [Game]) -> Sheet {
  claim result.fits(team)
  claim every other: List<Game> {
    if result.fits(other) { other == team }
  }

  Sheet {
    lines: team.map(game => Line.of(game)),
    counts: List.filled_by(frame_count, at => team.sum(game => game.frames[at].pins())),
  }
}

// Something that the drink can wash away.
pub type Spot = roll(Box) | total(bowler: Size, frame: FrameIndex)

pub fn Sheet.erase(edit self, spot: Spot) {
  claim every team: List<Game> {
    if (old self).fits(team) { @fits(team) }
  }

  match spot {
    :roll(box) => @lines[box.bowler].cells[box.frame].marks[box.ball] = none
    :total(bowler, frame) => @lines[bowler].cells[frame].total = none
  }
}

pub fn Sheet.mark(self, box: Box) -> Mark? { @lines[box.bowler].cells[box.frame].marks[box.ball] }

// Whether a box is one of those that are drawn on the sheet.
pub spec fn Sheet.has(self, box: Box) -> Bool {
  box.bowler < @lines.size and (box.ball < 2 or box.frame == last_frame)
}

pub spec fn Line.is_full(self) -> Bool {
  every at, cell in @cells {
    cell.marks[0] is not none
      and cell.marks[1] is not none
      and (at < last_frame or cell.marks[2] is not none)
  }
}

// Whether no box is left to fill.
pub spec fn Sheet.is_full(self) -> Bool {
  every line in @lines { line.is_full() }
}

pub fn boxes_in(place: Place) -> List<Box> {
  List.filled_by(box_count(place.frame), ball => Box {
    bowler: place.bowler,
    frame: place.frame,
    ball,
  })
}

// Lists the boxes in reading order.
pub fn Sheet.boxes(self) -> List<Box> {
  claim every box: Box { result.has(box) == @has(box) }
  claim every i, box in result {
    box.ball == 0 or (i > 0 and result[i - 1] == Box { ..box, ball: box.ball - 1 })
  }

  var boxes = List<Box>()
  for bowler in 0..@lines.size {
    for frame in 0..frame_count { boxes.append(boxes_in(Place { bowler, frame })) }
  }

  boxes
}

// The running total before the frame `end`, if it can be read. Everyone starts from 0.
pub fn Line.total_before(self, end: Int) -> Int? {
  require 0 <= end <= frame_count
  claim every game: Game {
    if @fits(game) and result is some(total) { total == game.total_before(end) }
  }

  if end == 0 { 0 } else { @cells[end - 1].total }
}
