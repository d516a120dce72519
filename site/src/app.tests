import test_tabs { BoundingBox, BrowserTab, css, open_tab }
import ./reading { drawn_line, ids }

with test_tabs

test "the first sheet shows what survived, and the machine's counts" {
  tab = open_tab("/")
  expect drawn_line(tab, 0) == "7?=7 3? ??=46 ?1=55 X 9?=83 3?=96 ??=114 ??=133 ???=150"
  expect drawn_line(tab, 1) == "6?=20 ??=50 ??=70 ??=84 ??=88 ?-=95 6?=102 8?=113 ??=132 ???"
  expect tab.texts(css(".count")) == ["17", "20", "20", "19", "14", "16", "17", "20", "20", "34"]
}

test "README.md's example runs as it's shown" {
  tab = open_tab("/?sheet=splash-1")
  expect drawn_line(tab, 0).starts_with("7?=7 3? ")
    and drawn_line(tab, 1).starts_with("6?=20 ??=50 ")
  expect tab.texts(css(".count"))[..2] == ["17", "20"]
  tab.press("0")
  expect ids(tab, ".right") == ["total-0-0"]
  for key in ["down", "/"] { tab.press(key) }
  expect ids(tab, ".right") == ["total-0-0", "count-0"]
  for key in ["right", "x"] { tab.press(key) }
  expect ids(tab, ".right") == ["total-0-0", "total-1-0", "count-0"]
  expect drawn_line(tab, 0).starts_with("7-=7 ") and drawn_line(tab, 1).starts_with("6/=20 X=50 ")
  expect tab.texts(css("#progress")) == ["16 frames to go."]
}

test "an address names a sheet, and one that's wrong opens the latest" {
  tab = open_tab("/?sheet=flood-1")
  expect tab.count(css(".name")) == 4
  expect drawn_line(tab, 3) == "??=26 ?? ??=54 ?2 9?=69 7? ?? 6?=127 ?? ???"
  tab.visit("/?sheet=flood-0")
  expect tab.texts(css(".league")) == ["STARLITE LANES ✦ FLOOD No. 1"]
}

// The page deals in JavaScript, and the rules' own tests don't.
test "the page deals the last sheet as it's pinned" {
  tab = open_tab("/?sheet=flood-999999")
  expect List.filled_by(4, bowler => drawn_line(tab, bowler)) == [
    "9? 6?=24 ??=37 ?? ??=81 ?? ?? 9? ?? ?2=142",
    "4? 8?=15 7?=34 ?? 5?=52 ?? 7?=89 ??=106 ??=125 ???",
    "8? ??=40 8? ?? 8?=97 ?? 8? ?2=124 3? 3??=146",
    "?- 3? ?? 7?=41 9? ?- 7? ?? 8?=106 3??=125",
  ]
}

test "the help opens and closes, and keys don't reach the sheet behind it" {
  tab = open_tab("/")
  tab.click("How to play")
  expect tab.is_visible("Later frames explain earlier ones")
  tab.press("5")
  tab.click("Got it")
  expect not tab.is_visible("Later frames explain earlier ones")
  expect drawn_line(tab, 0).starts_with("7?")
}

test "the page teaches the bonus rules as the brief gives them" {
  tab = open_tab("/")
  expect tab.texts(css(".welcome dt, .welcome dd"))[..4] == [
    "X",
    "A strike earns 10 plus the next two rolls.",
    "/",
    "A spare earns 10 plus the next roll.",
  ]
  tab.click("How to play")
  for rule in [
    "A spare (/) clears them in two rolls, and earns 10 plus the next roll.",
    "A strike (X) clears them in one, and earns 10 plus the next two rolls.",
    "In frame 10, a strike or a spare gets three rolls in all",
    "So it's a strike, and frame 2 is 3 then 4.",
  ] {
    expect tab.has_text(css(".help"), rule)
  }
}

test "the help explains the pencil, and lists F" {
  tab = open_tab("/")
  tab.click("How to play")
  for rule in [
    "Pencil marks are the rolls that you still think possible in a box, if a ball was rolled there.",
    "Fill in pencils every mark that could legally go",
    "given that frame's dry marks, ink and other pencil marks.",
    "If the frame's pencil marks don't fit each other",
    "A hint checks your ink, and then your pencil marks.",
    "Pencil it in keeps what a hint has found",
  ] {
    expect tab.has_text(css(".help"), rule)
  }

  expect tab.texts(css(".help kbd")).has("F")
}

test "the largest sheet and its hints fit a phone, with the keypad in reach" {
  tab = open_tab("/?sheet=flood-4")
  tab.resize(360, 700)
  expect not tab.overflows_horizontally(css("html"))
  keypad = tab.bounding_box(css(".keypad"))
  expect keypad.y + keypad.height <= 700.0
  tab.click("Hint")
  tab.click("Show me how")
  expect not tab.overflows_horizontally(css("html"))
  button = tab.bounding_box("Write it in")
  expect button.y + button.height <= 700.0
}

// The windows are at each end of the page's layouts, and where the keypad just fits on one line.
test "Fill in is in sight with the other tools, and takes no line of its own" {
  set_time_limit(120s)
  tab = open_tab("/")
  for width in [360, 700, 701, 880, 1099, 1100, 1252, 1920] {
    tab.resize(width, 640)
    tools = tab.bounding_boxes(css(".tools button"))
    expect tools.size == 6 and tools.all(tool => tool.y == tools[0].y and tool.width >= 32.0)
    expect tools.all(tool => tool.x + tool.width <= F64(width) and tool.y + tool.height <= 640.0)
    expect not tab.overflows_horizontally(css("html"))
    expect ["Pencil", "Fill in", "Hint"].all(label => not tab.overflows_horizontally(label))
    if width == 880 or width == 1252 { expect tab.bounding_box(css(".marks")).y == tools[0].y }
  }
}

test "the arrows don't take the cursor behind the keypad" {
  tab = open_tab("/?sheet=flood-4")
  tab.resize(390, 800)
  for _ in 0..8 { tab.press("down") }
  expect not tab.bounding_box(css(".cursor")).overlaps(tab.bounding_box(css(".dock")))
}

// Whether the middle of the cursor is in the window, and clear of all that stays put over the
// sheet.
fn shows_cursor(tab: BrowserTab, window_height: Int) -> Bool {
  cursor = tab.bounding_box(css(".cursor"))
  middle = BoundingBox { ..cursor, y: cursor.y + cursor.height / 2.0, height: 1.0 }
  covers = tab.bounding_boxes(css(".dock, .hinting aside, .pinned svg"))
  0.0 < middle.y < F64(window_height) and covers.all(cover => not cover.overlaps(middle))
}

test "the cursor can be seen wherever the arrows take it, in any window and under any hint" {
  set_time_limit(120s)
  (width, height) = each((360, 640), (390, 800), (640, 400), (690, 900), (844, 390))
  tab = open_tab("/?sheet=flood-4")
  tab.resize(width, height)

  // Each press of H makes the hint taller.
  for _ in 0..3 {
    for key in ["down", "up"] {
      for _ in 0..9 {
        tab.press(key)
        expect shows_cursor(tab, height)
      }
    }

    tab.press("h")
  }
}
