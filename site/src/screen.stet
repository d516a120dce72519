// What the page's code goes by in the window's size.
import ./shelf
import ./views/layout { Layout }

// The style sheets lay the page out by these same sizes, so change them together. style.css has
// both, and keypad.css, masthead.css and sum_line.css in views/ have the first.
const narrow_window = "(max-width: 700px)"
const window_with_room_for_a_hint = "(min-height: 500px)"

var is_narrow = Window.matches_media(narrow_window)

task follow_window {
  loop {
    await Window.wait_for(["resize"])
    @is_narrow = Window.matches_media(narrow_window)
  }
}

pub live layout = Layout { bowlers: shelf.id.level.bowlers, is_tall: @is_narrow }

// Whether the window is high enough to show a hint and the selected box together.
pub fn has_room_for_a_hint() -> Bool { Window.matches_media(window_with_room_for_a_hint) }
