// How the page names things.
import ../rules/marks { Mark }
import ../rules/sheet { Box }

pub fn spoken(mark: Mark) -> Text {
  match mark {
    :pins(0) => "miss"
    :pins(count) => "{count}"
    :spare => "spare"
    :strike => "strike"
    :unused => "not rolled"
  }
}

pub table ordinal(ball: Int) -> Str {
  0    => "first"
  1    => "second"
  else => "third"
}

pub fn box_name(box: Box, names: [Text]) -> Text {
  "{names[box.bowler]}, frame {box.frame + 1}, {ordinal(box.ball)} roll"
}
