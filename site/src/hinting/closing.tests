// What closes a hint, and what leaves it open.
import random { Rng }
import test_tabs { BrowserTab, css, open_tab, role, wait }
import ../playing { open_but_for_roys, pencil, start_over, write }
import ../reading { all_penciled, box, drawn_line, penciled }
import ../rules/samples { hyphenated }
import ./helpers { blame, hint_words, hints_counted, is_open, notice }

with test_tabs

test "a hint stays open for pencil marks, and goes with new ink, Escape or another sheet" {
  tab = open_tab("/")
  for key in ["h", "p", "2"] { tab.press(key) }
  expect penciled(tab, 0, 0, 1) == "2" and tab.is_visible("Show me how")
  for key in ["p", "0"] { tab.press(key) }
  expect hint_words(tab) == []
  for key in ["h", "escape"] { tab.press(key) }
  expect hint_words(tab) == []
  tab.click("Flood")
  tab.click(box(3, 9, 0))
  for key in ["h", "h"] { tab.press(key) }
  expect hint_words(tab) != []
  tab.click("Splash")
  expect hint_words(tab) == []
}

test "a hint that blames ink outlasts pencil marks elsewhere, but not one that rubs that ink out" {
  tab = open_tab("/?sheet=splash-1")
  write(tab, 0, 7, 0, "5")
  tab.press("h")
  blamed = hint_words(tab)
  expect blamed == ["Something went astray.", "The ink in Lou, frame 8, first roll is wrong."]
  pencil(tab, 1, 4, 0, "12")
  expect hint_words(tab) == blamed
  pencil(tab, 0, 7, 0, "3")
  expect drawn_line(tab, 0).contains(" ??=114 ") and penciled(tab, 0, 7, 0) == "3"
  expect not is_open(tab)
}

test "a hint that blames pencil marks closes when they change, and counts again if they have" {
  tab = open_tab("/")
  pencil(tab, 0, 8, 0, "12")
  for key in ["h", "escape", "h"] { tab.press(key) }
  pencil(tab, 1, 8, 0, "5")
  expect hint_words(tab) == blame("Lou, frame 9, first roll")
  expect hints_counted(tab, "splash-1") == 1
  pencil(tab, 0, 8, 0, "3")
  expect hint_words(tab) == []
  tab.click("Undo")
  expect hint_words(tab) == []
  tab.click("Redo")
  tab.click("Hint")
  expect hint_words(tab) == blame("Lou, frame 9, first roll")
  expect hints_counted(tab, "splash-1") == 2
}

// Lou's frame 1 is 7 then a miss.
fn open_hint_from_a_penciled_miss() -> BrowserTab {
  tab = open_tab("/?sheet=splash-1")
  pencil(tab, 0, 0, 1, "0")
  tab.press("h")
  expect tab.is_visible("It comes from your pencil marks, with no sum.")
  tab
}

test "a yes to Start over closes a hint that came from pencil marks, and a no doesn't" {
  tab = open_hint_from_a_penciled_miss()
  tab.click(role(:button, "Start over"))
  tab.click("Keep my work")
  expect is_open(tab)
  start_over(tab)
  expect not is_open(tab)
  tab.click("Hint")
  expect hint_words(tab)[1..] == ["Look at what Lou scored in frame 1."]
}

test "undoing the pencil mark that a hint came from closes it, and Redo doesn't bring it back" {
  tab = open_hint_from_a_penciled_miss()
  tab.click("Undo")
  expect not is_open(tab)
  tab.click("Redo")
  expect not is_open(tab) and penciled(tab, 0, 0, 1) == "–"
}

test "penciling another roll beside the one that a hint came from closes it" {
  tab = open_hint_from_a_penciled_miss()
  pencil(tab, 0, 0, 1, "1")
  expect not is_open(tab)
}

test "a hint that relies on pencil marks stays open until a box allows more than it did" {
  tab = open_but_for_roys(6)
  pencil(tab, 1, 6, 0, "67")
  for key in ["h", "h"] { tab.press(key) }
  for (ball, keys) in [(0, "7"), (1, "012"), (0, "7")] {
    pencil(tab, 1, 6, ball, keys)
    expect tab.is_visible(notice)
  }

  pencil(tab, 1, 6, 0, "5")
  expect not is_open(tab)
}

// Lou's frame 9 is blank, so Fill in gives its boxes every roll that they can hold.
test "rubbing out pencil marks that ruled nothing out doesn't close a hint that relies on others" {
  tab = open_tab("/?sheet=splash-1")
  pencil(tab, 0, 0, 1, "0")
  write(tab, 0, 8, 0, "f")
  tab.press("h")
  tab.click("Undo")
  expect all_penciled(tab) == ["0-0-1 -"]
  expect tab.is_visible("It comes from your pencil marks, with no sum.")
}

test "a hint that doesn't rely on pencil marks outlasts more of them, but not Start over" {
  tab = open_tab("/?sheet=splash-1")
  pencil(tab, 0, 8, 0, "89")
  write(tab, 0, 0, 1, "h")
  pencil(tab, 0, 8, 0, "7")
  expect hint_words(tab)[1..] == ["Look at what Lou scored in frame 1."]
  start_over(tab)
  expect not is_open(tab)
  tab.click("Undo")
  expect not is_open(tab)
}

// Three of Lou's boxes on Splash 1, each with its true roll and all that can be penciled there.
const trial_boxes: List<(Int, Int, Text, Text)> = [
  (0, 1, "–", "–12456789/"), (8, 0, "8", "–123456789X"), (8, 1, "/", "–123456789/"),
]

// What each of them allows, going by the marks that are drawn.
fn allowed_rolls(tab: BrowserTab) -> List<Text> {
  trial_boxes.map(((frame, ball, _, all)) => {
    drawn = penciled(tab, 0, frame, ball)
    if drawn.is_empty() { all } else { drawn }
  })
}

// Changes the pencil marks in one of the ways that there are, here or in the other tab.
fn change_pencil_marks(tab: BrowserTab, other: BrowserTab, edit rng: Rng) {
  (frame, ball, _, _) = trial_boxes[rng.below(trial_boxes.size)]
  match rng.below(8) {
    0 => tab.press("ctrl+z")
    1 => tab.press("ctrl+y")
    2 => write(tab, 0, frame, ball, "f")
    3 => write(tab, 0, frame, ball, "backspace")
    4 => pencil(other, 0, frame, ball, "{rng.below(10)}")
    else => pencil(tab, 0, frame, ball, "{rng.below(10)}")
  }

  wait(1s)
}

test "however the pencil marks change, a hint closes just when it relied on one that has gone" {
  set_time_limit(120s)
  var rng = random.new(each(1..=24))
  tab = open_tab("/?sheet=splash-1")
  other = open_tab("/?sheet=splash-1")
  for (frame, ball, truth, _) in trial_boxes {
    if rng.chance(0.3) { write(tab, 0, frame, ball, "f") }
    if penciled(tab, 0, frame, ball) == "" and rng.chance(0.7) {
      pencil(tab, 0, frame, ball, hyphenated(truth))
    }
  }

  tab.press("h")
  expect tab.is_visible("Show me how")
  relies = tab.has_text(css(".hint"), "your pencil marks")
  at_first = allowed_rolls(tab)
  var should_be_open = true
  for _ in 0..6 {
    change_pencil_marks(tab, other, edit rng)
    for i, now in allowed_rolls(tab) {
      if relies and now.chars.list().any(roll => not at_first[i].contains("{roll}")) {
        should_be_open = false
      }
    }

    expect is_open(tab) == should_be_open
  }

  if not tab.is_disabled(role(:button, "Start over")) {
    start_over(tab)
    expect not is_open(tab)
  }
}
