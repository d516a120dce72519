import random
import test_tabs { BrowserTab, becomes_true, css, open_tab }
import ./playing { pencil, write }
import ./reading { all_penciled, box, drawn_line, ids, penciled, selected }
import ./rules/bowling { Frame, FrameIndex, legal_frames }
import ./rules/marks { box_count, mark_of, written }
import ./rules/samples { hyphenated }

with test_tabs

const cannot_be_bowled = "That frame can't be bowled as it's written, so nothing was filled in."
const does_not_fit = "That frame's pencil marks don't fit, so nothing was filled in."

test "the keypad and the keyboard both write, starting in the first erased box" {
  tab = open_tab("/")
  tab.click("Write miss")
  write(tab, 0, 2, 0, "x")
  expect drawn_line(tab, 0).starts_with("7-=7 3?")
  expect tab.attribute(box(0, 2, 0), "aria-label")?.ends_with("frame 3, first roll: strike") == true
}

test "a number that clears the pins is written as a spare" {
  tab = open_tab("/")
  write(tab, 0, 1, 1, "7")
  expect drawn_line(tab, 0).starts_with("7?=7 3/")
}

test "a mark that can't go in a box is refused with a reason" {
  tab = open_tab("/")
  before = drawn_line(tab, 0)
  write(tab, 0, 0, 0, "4")
  expect tab.is_visible("That box stayed dry, so it's already right.")
    and tab.is_disabled("Write 4")
  write(tab, 0, 0, 1, "x")
  expect tab.is_visible("A strike goes in the frame's first box.")
    and tab.is_disabled("Write strike")
  write(tab, 0, 2, 0, "/")
  expect tab.is_visible("A frame can't start with a spare.") and tab.is_disabled("Write spare")
  expect drawn_line(tab, 0) == before and tab.is_disabled("Undo")
  write(tab, 0, 2, 0, "x")
  write(tab, 0, 2, 1, "3")
  expect tab.is_visible("That frame is over, so no ball goes in this box.")
}

test "pencil marks toggle, hide under ink and come back" {
  tab = open_tab("/")
  tab.click(box(1, 2, 0))
  tab.click("Pencil")
  for key in ["x", "4", "7", "4"] { tab.press(key) }
  expect penciled(tab, 1, 2, 0) == "7X"
  expect ["Write 4", "Write 7"].map(key => tab.attribute(key, "aria-pressed")) == ["false", "true"]
  tab.press("p")
  tab.press("7")
  expect penciled(tab, 1, 2, 0) == ""
  tab.click("Rub out")
  expect penciled(tab, 1, 2, 0) == "7X"
  tab.press("backspace")
  expect penciled(tab, 1, 2, 0) == ""
}

test "penciling in a box rubs out its ink and takes away its tick, as one Undo" {
  tab = open_tab("/?sheet=splash-1")
  write(tab, 0, 0, 1, "0")
  expect ids(tab, ".right") == ["total-0-0"]
  for key in ["p", "1"] { tab.press(key) }
  expect drawn_line(tab, 0).starts_with("7?=7 ") and all_penciled(tab) == ["0-0-1 1"]
  expect ids(tab, ".right") == [] and ids(tab, ".wrong") == []
  tab.click("Undo")
  expect drawn_line(tab, 0).starts_with("7-=7 ") and ids(tab, ".right") == ["total-0-0"]
}

test "Shift+X writes a strike, and Delete rubs it out but leaves a dry mark" {
  tab = open_tab("/?sheet=splash-1")
  blank = drawn_line(tab, 0)
  write(tab, 0, 2, 0, "shift+x")
  expect drawn_line(tab, 0).starts_with("7?=7 3? X=46 ")
  expect tab.attribute(box(0, 2, 1), "aria-label") == "Lou, frame 3, second roll: not rolled"
  tab.press("delete")
  expect drawn_line(tab, 0) == blank
  write(tab, 0, 0, 0, "delete")
  expect drawn_line(tab, 0) == blank and tab.is_disabled("Rub out")
  expect tab.is_visible("That box stayed dry, so it's already right.")
}

test "writing the same mark twice is one step to undo" {
  tab = open_tab("/")
  tab.press("2")
  tab.press("2")
  tab.click("Undo")
  expect drawn_line(tab, 0).starts_with("7?") and tab.is_disabled("Undo")
  tab.press("ctrl+shift+z")
  expect drawn_line(tab, 0).starts_with("72") and tab.is_disabled("Redo")
}

test "the arrows follow the sheet as it's drawn, and stop at its edges" {
  tab = open_tab("/")
  for key in ["right", "down", "down"] { tab.press(key) }
  expect selected(tab) == "box-1-1-0" and tab.is_focused(box(1, 1, 0))
  tab.resize(390, 800)
  for key in ["down", "left"] { tab.press(key) }
  expect selected(tab) == "box-0-2-1"
}

test "a box on the fourth line isn't kept for a sheet of two" {
  tab = open_tab("/?sheet=flood-1")
  tab.click(box(3, 4, 1))
  tab.visit("/?sheet=splash-1")
  expect selected(tab) == "box-0-0-1" and tab.count(css(".name")) == 2
}

test "the next sheet starts in its first erased box, with the pencil still in hand" {
  tab = open_tab("/?sheet=splash-1")
  write(tab, 1, 4, 0, "p")
  tab.click("Next sheet")
  expect tab.attribute("Pencil", "aria-pressed") == "true" and selected(tab) == "box-0-0-0"
  expect tab.attribute(box(0, 0, 0), "aria-label") == "Pip, frame 1, first roll: erased"
}

test "a spare is still a spare if its second roll was written first" {
  tab = open_tab("/")
  write(tab, 0, 7, 1, "7")
  write(tab, 0, 7, 0, "3")
  expect drawn_line(tab, 0).contains(" 3/=114 ") and tab.count(css(".illegal")) == 0
}

test "a tenth frame is right if its first roll is written last" {
  tab = open_tab("/")
  write(tab, 0, 9, 1, "3")
  write(tab, 0, 9, 2, "7")
  write(tab, 0, 9, 0, "7")
  expect drawn_line(tab, 0).ends_with(" 7/7=150")
}

test "a right roll is still right once the slip before it is put right" {
  tab = open_tab("/")
  write(tab, 1, 4, 0, "6")
  write(tab, 1, 4, 1, "4")
  write(tab, 1, 4, 0, "0")
  expect drawn_line(tab, 1).contains(" -4=88 ")
}

// Types one of the first bowler's rolls as its number of pins. Only all ten need an X or a slash.
fn type_roll(tab: BrowserTab, frame: Frame, at: FrameIndex, ball: Int) {
  pins = [frame.first, frame.second, frame.third][ball]
  key = if pins < 10 { "{pins}" } else { mark_of(frame, at, ball).symbol().lower_ascii() }
  write(tab, 0, at, ball, key)
}

test "a frame is drawn as it was bowled, in whatever order it's typed and after whatever slips" {
  set_time_limit(120s)

  // These two frames are wet all over.
  at = each(7, 9)
  tab = open_tab("/")
  frames = legal_frames(at)
  var rng = random.new(at)
  for _ in 0..40 {
    frame = frames[rng.below(frames.size)]
    var balls = List.filled_by(box_count(at), ball => ball)
    for ball in balls { write(tab, 0, at, ball, "{rng.below(10)}") }

    // A box that's closed for now waits for the others.
    balls.retain(ball => mark_of(frame, at, ball) != :unused)
    rng.shuffle(edit balls)
    var waiting = List<Int>()
    for ball in balls {
      tab.click(box(0, at, ball))
      if tab.is_disabled("Write 1") { waiting.push(ball) } else { type_roll(tab, frame, at, ball) }
    }

    for ball in waiting { type_roll(tab, frame, at, ball) }
    expect drawn_line(tab, 0).words().list()[at].cut('=').0 == hyphenated(written(frame, at))
  }
}

test "a candidate can be taken out after the roll before it is known" {
  tab = open_tab("/")
  tab.press("p")
  write(tab, 0, 7, 1, "7")
  expect penciled(tab, 0, 7, 1) == "7"
  tab.press("p")
  write(tab, 0, 7, 0, "3")
  tab.press("p")
  write(tab, 0, 7, 1, "7")
  expect penciled(tab, 0, 7, 1) == ""
}

test "a penciled number is a spare only while it clears the pins that an inked roll left" {
  tab = open_tab("/")
  write(tab, 0, 7, 0, "3")
  pencil(tab, 0, 7, 1, "279")
  expect penciled(tab, 0, 7, 1) == "29/"
  write(tab, 0, 7, 0, "1")
  expect penciled(tab, 0, 7, 1) == "27/"

  // A roll that's only penciled leaves no pins.
  pencil(tab, 0, 7, 0, "1")
  expect penciled(tab, 0, 7, 1) == "279"
}

test "a spare that's penciled in both ways shows once, and either key takes it out" {
  tab = open_tab("/")
  pencil(tab, 0, 7, 1, "27/")
  write(tab, 0, 7, 0, "3")
  expect penciled(tab, 0, 7, 1) == "2/"
  pencil(tab, 0, 7, 1, each("7", "/"))
  expect penciled(tab, 0, 7, 1) == "2"
}

test "Fill in goes by a frame's marks and not its total, is one Undo or none, and is saved" {
  tab = open_tab("/")
  ink = drawn_line(tab, 0)
  if each(false, true) { tab.press("p") }
  for frame in 0..4 { write(tab, 0, frame, 0, "f") }
  filled: List<Text> = [
    "0-0-1 -12/",
    "0-1-1 -123456/",
    "0-2-0 -123456789X",
    "0-2-1 -123456789/",
    "0-3-0 -12345678",
  ]
  expect all_penciled(tab) == filled and drawn_line(tab, 0) == ink
  tab.press("f")
  tab.click("Undo")
  expect all_penciled(tab) == filled[..4]
  tab.reload()
  expect all_penciled(tab) == filled[..4]
}

test "Fill in knows the last frame's extra rolls, and says when a frame can't be bowled" {
  tab = open_tab("/")
  tab.click(box(1, 9, 2))
  tab.click("Fill in")
  filled: List<Text> = ["1-9-0 -123456789X", "1-9-1 -123456789/X", "1-9-2 -123456789/X"]
  expect all_penciled(tab) == filled
  write(tab, 0, 3, 0, "9")
  tab.press("f")
  expect tab.is_visible(cannot_be_bowled)
  expect all_penciled(tab) == filled and drawn_line(tab, 0).contains(" 91=55 ")
  tab.click("Undo")
  expect drawn_line(tab, 0).contains(" ?1=55 ")
}

test "a Fill in that changes nothing leaves Redo as it was" {
  tab = open_tab("/")
  for key in ["2", "ctrl+z"] { tab.press(key) }
  write(tab, 0, 4, 0, "f")
  expect tab.is_disabled("Undo") and not tab.is_disabled("Redo")
}

// Lou's frame 8 is really 3 then a spare, but the ink might have been a slip for a 2.
test "a number that Fill in keeps as a spare is still that number" {
  tab = open_tab("/")
  pencil(tab, 0, 7, 1, "279")
  write(tab, 0, 7, 0, "3")
  tab.press("f")
  expect penciled(tab, 0, 7, 1) == "2/"
  tab.press("2")
  expect penciled(tab, 0, 7, 1) == "27"
}

test "Fill in gives a blank box what the pencil marks before it leave room for, in one Undo" {
  tab = open_tab("/")
  pencil(tab, 0, 8, 0, "78")
  tab.press("f")
  expect all_penciled(tab) == ["0-8-0 78", "0-8-1 -12/"]
  tab.press("f")
  tab.click("Undo")
  expect all_penciled(tab) == ["0-8-0 78"]
}

test "nothing is trimmed until Fill in is pressed, and it puts nothing back" {
  tab = open_tab("/")
  pencil(tab, 0, 8, 0, "78")
  tab.press("f")
  pencil(tab, 0, 8, 0, "7")
  expect all_penciled(tab) == ["0-8-0 8", "0-8-1 -12/"]
  tab.press("f")
  expect all_penciled(tab) == ["0-8-0 8", "0-8-1 -1/"]
  pencil(tab, 0, 8, 0, "7")
  tab.press("f")
  expect all_penciled(tab) == ["0-8-0 78", "0-8-1 -1/"]
  tab.reload()
  expect all_penciled(tab) == ["0-8-0 78", "0-8-1 -1/"]
}

test "Fill in trims an earlier box by a later one, where a 4 is no spare after a penciled 6" {
  tab = open_tab("/")
  pencil(tab, 1, 4, 0, "0568")
  pencil(tab, 1, 4, 1, "47")
  tab.press("f")
  expect all_penciled(tab) == ["1-4-0 -5", "1-4-1 47"]
}

test "Fill in carries a pencil mark across the last frame, and doesn't ink it" {
  tab = open_tab("/")
  ink = drawn_line(tab, 1)
  pencil(tab, 1, 9, 0, "9")
  tab.press("f")
  expect all_penciled(tab) == ["1-9-0 9", "1-9-1 -/", "1-9-2 -123456789X"]
  expect drawn_line(tab, 1) == ink
}

test "Fill in follows pencil marks that the totals rule out, with no message" {
  tab = open_tab("/")
  pencil(tab, 0, 9, 0, "x")
  pencil(tab, 0, 9, 1, "89")
  tab.press("f")
  expect all_penciled(tab) == ["0-9-0 X", "0-9-1 89", "0-9-2 -1/"]
  expect not tab.is_visible(does_not_fit) and not tab.is_visible(cannot_be_bowled)
}

test "pencil marks that can't go together get a message, and no change to undo" {
  tab = open_tab("/")
  pencil(tab, 1, 4, 0, "89")
  pencil(tab, 1, 4, 1, "34")
  tab.press("f")
  expect all_penciled(tab) == ["1-4-0 89", "1-4-1 34"] and tab.is_visible(does_not_fit)
  tab.click("Undo")
  expect all_penciled(tab) == ["1-4-0 89", "1-4-1 3"]
}

test "pencil marks that can't go with a dry mark get one message, and ink that can't gets another" {
  tab = open_tab("/")
  pencil(tab, 0, 0, 1, "5")
  tab.press("f")
  expect all_penciled(tab) == ["0-0-1 5"]
  expect tab.is_visible(does_not_fit) and not tab.is_visible(cannot_be_bowled)
  expect becomes_true(1m, () => not tab.is_visible(does_not_fit))
  for key in ["backspace", "f"] { tab.press(key) }
  expect all_penciled(tab) == ["0-0-1 -12/"]
  write(tab, 0, 3, 0, "9")
  tab.press("f")
  expect tab.is_visible(cannot_be_bowled) and not tab.is_visible(does_not_fit)
}
