// How the page names things.
import ../rules/marks { Mark }
import ../rules/sheet { Box, Line }
import ../rules/spans { Span }

pub fn spoken(mark: Mark) -> Text {
  match mark {
    :pins(0) => "miss"
    :pins(count) => "{count}"
    :spare => "spare"
    :strike => "strike"
    :unused => "not rolled"
  }
}

pub table ordinal(ball: Int) -> Str {
  0    => "first"
  1    => "second"
  else => "third"
}

pub fn box_name(box: Box, names: [Text]) -> Text {
  "{names[box.bowler]}, frame {box.frame + 1}, {ordinal(box.ball)} roll"
}

// For a list of boxes, in which a bowler is named just once.
pub fn short_box_name(box: Box, previous: Box?, names: [Text]) -> Text {
  place = "frame {box.frame + 1}, roll {box.ball + 1}"
  if previous?.bowler == box.bowler { place } else { "{names[box.bowler]}, {place}" }
}

// Such as "frame 3", "frames 3 and 4" or "frames 3 to 5", where `noun` is "frame".
pub fn frames_name(span: Span, noun: Str) -> Text {
  match span.end - span.from {
    1 => "{noun} {span.end}"
    2 => "{noun}s {span.from + 1} and {span.end}"
    else => "{noun}s {span.from + 1} to {span.end}"
  }
}

// A span's points, worked out from the totals at its ends, as in "46 − 7 = 39".
pub fn difference(span: Span, line: Line) -> Text {
  (some(before), some(after)) = (line.total_before(span.from), line.total_before(span.end))
    else panic("a span runs between totals that survived")
  if span.from == 0 { "{after}" } else { "{after} − {before} = {after - before}" }
}
