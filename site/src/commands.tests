import test_tabs { BrowserTab, css, open_tab, role }
import ./playing { open_but_for_roys }
import ./reading { all_penciled, drawn_line, saved_work, selected }

with test_tabs

// Holds down a key, or a chord such as "ctrl+z".
fn hold(tab: BrowserTab, chord: Str, repeats: Int) {
  keys = chord.split('+').list()
  for key in keys { tab.key_down(key) }
  for _ in 0..repeats { tab.key_repeat(keys[keys.size - 1]) }
  for key in reverse keys { tab.key_up(key) }
}

test "a held H opens one hint, and Shift+H goes on with it" {
  tab = open_tab("/")
  hold(tab, "h", 60)
  expect tab.is_visible("Show me how") and tab.is_disabled("Undo")
  for _ in 0..2 { tab.press("shift+h") }
  expect drawn_line(tab, 0).starts_with("7-=7 3? ") and tab.count(css(".hint")) == 0
}

test "a held P takes up the pencil, and Shift+P puts it down" {
  tab = open_tab("/")
  hold(tab, "p", 5)
  expect tab.attribute("Pencil", "aria-pressed") == "true"
  tab.press("shift+p")
  expect tab.attribute("Pencil", "aria-pressed") == "false"
}

test "a held F or Shift+F fills in just the frame that it was pressed in" {
  tab = open_tab("/")
  if each(false, true) { tab.key_down("shift") }
  tab.key_down("f")
  tab.click(css("#box-0-1-1"))
  for _ in 0..5 { tab.key_repeat("f") }
  expect all_penciled(tab) == ["0-0-1 -12/"]
}

test "Enter, held on the Hint button, opens one hint" {
  tab = open_tab("/")
  tab.focus("Hint")
  hold(tab, "enter", 60)
  expect tab.is_visible("Show me how") and tab.is_disabled("Undo")
}

test "Enter, held on Pencil it in, leaves the hint at its step" {
  tab = open_but_for_roys(6)
  for key in ["h", "h"] { tab.press(key) }
  tab.focus("Pencil it in")
  hold(tab, "enter", 5)
  expect all_penciled(tab).size == 2 and tab.is_visible("Hint, step 1 of 2")
}

// The work, the count of hints, the hint's stage, the selected box and the pen.
fn state(tab: BrowserTab) -> List<Text?> {
  [
    saved_work(tab),
    tab.texts(css("aside")).join(""),
    selected(tab),
    tab.attribute(role(:button, "Pencil"), "aria-pressed"),
  ]
}

// Expects that holding a chord for three repeats does just what that many `presses` would.
fn expect_hold_is(chord: Str, presses: Int, prepare: fn(BrowserTab)) {
  held = open_tab("/", browser: "held")
  pressed = open_tab("/", browser: "pressed")
  for tab in [held, pressed] { prepare(tab) }
  before = state(held)
  hold(held, chord, 3)
  for _ in 0..presses { pressed.press(chord) }
  expect state(held) == state(pressed) and state(held) != before
}

test "any key that takes a hint on takes it one stage, from any stage, however long it's held" {
  stages = each(0..3)
  expect_hold_is(each("h", "shift+h", "enter", "shift+enter", "space"), 1, tab => {
    tab.focus("Hint")
    for _ in 0..stages { tab.press("h") }
  })
}

test "a held key switches the pencil or a candidate once" {
  (button, chord) = each(
    ("Hint", "p"),
    ("Hint", "shift+p"),
    ("Hint", "2"),
    ("Hint", "/"),
    ("Pencil", "enter"),
    ("Write 2", "enter"),
  )
  expect_hold_is(chord, 1, tab => {
    tab.press("p")
    tab.focus(role(:button, button))
  })
}

test "the arrows, Undo and Redo repeat" {
  expect_hold_is(each("right", "ctrl+z", "ctrl+y", "ctrl+shift+z"), 4, tab => {
    for pins in 0..10 { tab.press("{pins}") }
    for _ in 0..5 { tab.press("ctrl+z") }
  })
}
