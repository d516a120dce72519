// Hints that reason from pencil marks, and Pencil it in.
import test_tabs { css, open_tab }
import ../playing { open_but_for_roys, pencil, write }
import ../reading { all_penciled, drawn_line, penciled }
import ./helpers { hint_words, hints_counted, notice }

with test_tabs

test "one pencil mark in a second box doesn't say that a second ball was rolled" {
  tab = open_but_for_roys(8)
  pencil(tab, 1, 8, 1, each("/", "4"))
  tab.click("Hint")
  while not tab.is_visible("Write it in") { tab.press("h") }
  expect tab.texts(css(".answers li")) == ["Roy, frame 9, roll 1: a strike"]
}

test "a hint skips the step that's been penciled, and says that it relies on that" {
  tab = open_but_for_roys(6)
  pencil(tab, 1, 6, 0, "67")
  tab.click("Hint")
  expect hint_words(tab)[1..] == ["Look at what Roy scored in frames 5 to 10.", notice]
  tab.click("Show me how")
  expect hint_words(tab)[..2] == ["Roy's frames 5 to 10 scored 120 − 57 = 63.", notice]
  expect tab.texts(css(".answers li b")) == ["6", "1"]
}

test "pencil marks that settle a frame need no sum, and finish nothing until they're inked" {
  tab = open_but_for_roys(6)
  pencil(tab, 1, 6, 0, "6")
  pencil(tab, 1, 6, 1, "1")
  expect tab.count(css(".finish")) == 0 and tab.count(css("#count-6.unsettled")) == 1
  tab.click("Hint")
  expect hint_words(tab)[1..] == ["It comes from your pencil marks, with no sum."]
  tab.click("Show me how")
  expect hint_words(tab) == [
    "This comes from your pencil marks. With the marks that the frame has, they leave nothing else.",
    "Roy, frame 7, roll 1: 6",
    "frame 7, roll 2: 1",
  ]
  tab.click("Write it in")
  expect tab.count(css(".finish")) == 1
}

// Ned's frame 1 is 6 then a spare, and his frame 3 is out of that spare's reach.
test "a hint that doesn't need the pencil marks reads as it did, and isn't counted again" {
  tab = open_tab("/")
  write(tab, 1, 1, 0, "h")
  tab.press("h")
  unaided = hint_words(tab)
  tab.press("escape")
  pencil(tab, 1, 0, 1, "2/")
  pencil(tab, 1, 2, 0, "4x")
  write(tab, 1, 1, 0, "f")
  for key in ["h", "h"] { tab.press(key) }
  expect hint_words(tab) == unaided and hints_counted(tab, "splash-1") == 1
}

test "a box that the frame's own marks settle isn't put down to the pencil" {
  tab = open_tab("/?sheet=splash-230")
  write(tab, 1, 8, 0, "f")
  tab.click("Hint")
  expect penciled(tab, 1, 8, 0) == "–" and tab.is_visible("Its own marks are enough.")
}

test "a hint's first step can be penciled in, as one Undo, and its last can't" {
  tab = open_but_for_roys(6)
  ink = drawn_line(tab, 1)
  tab.click("Hint")
  expect not tab.is_visible("Pencil it in")
  tab.click("Show me how")
  first_step = hint_words(tab)
  expect first_step.has("So Roy's frame 7 has 7 pins in all.")
  tab.click("Pencil it in")
  expect all_penciled(tab) == ["1-6-0 -1234567", "1-6-1 -1234567"] and drawn_line(tab, 1) == ink
  expect tab.is_visible("Hint, step 1 of 2") and hint_words(tab) == first_step
  expect not tab.is_visible("Pencil it in") and tab.is_focused("Next step")
  tab.click("Undo")
  expect all_penciled(tab) == [] and tab.is_disabled("Undo") and tab.is_visible("Pencil it in")
  tab.press("h")
  expect tab.is_visible("Write it in") and not tab.is_visible("Pencil it in")
  expect all_penciled(tab) == []
}

test "a step that's penciled in is saved, and its hint isn't counted again" {
  tab = open_but_for_roys(6)
  for label in ["Hint", "Show me how", "Pencil it in", "Close the hint", "Hint"] {
    tab.click(label)
  }

  expect hints_counted(tab, "flood-1") == 1 and not tab.is_visible(notice)
  tab.reload()
  expect all_penciled(tab) == ["1-6-0 -1234567", "1-6-1 -1234567"]
}

test "Pencil it in adds nothing to marks made since the hint opened, and never empties a box" {
  tab = open_but_for_roys(6)
  for key in ["h", "h"] { tab.press(key) }
  pencil(tab, 1, 6, 0, "369x")
  pencil(tab, 1, 6, 1, "9/")
  tab.click("Pencil it in")
  expect all_penciled(tab) == ["1-6-0 36", "1-6-1 9/"] and not tab.is_visible("Pencil it in")
}

test "a step that relies on pencil marks can be penciled in too" {
  tab = open_but_for_roys(6)
  pencil(tab, 1, 6, 0, "2345678")
  for label in ["Hint", "Show me how", "Pencil it in"] { tab.click(label) }
  expect hint_words(tab).has("So Roy's frame 7 is 4 then 5, or 5 then 3, or 6 then 1.")
  expect all_penciled(tab) == ["1-6-0 456", "1-6-1 135"] and tab.is_visible(notice)
}
