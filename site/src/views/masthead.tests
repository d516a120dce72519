import test_tabs { BrowserTab, css, open_tab, role }
import ../reading { drawn_line, penciled, write }

with test_tabs

// Inks a 3 in Lou's frame 8, and pencils 8 and 9 in frame 9.
fn open_with_some_work() -> BrowserTab {
  tab = open_tab("/?sheet=splash-1")
  write(tab, 0, 7, 0, "3")
  tab.press("p")
  for key in ["8", "9"] { write(tab, 0, 8, 0, key) }
  tab.press("p")
  tab
}

fn has_the_work(tab: BrowserTab) -> Bool {
  drawn_line(tab, 0) == "7?=7 3? ??=46 ?1=55 X 9?=83 3?=96 3?=114 ??=133 ???=150"
    and penciled(tab, 0, 8, 0) == "89"
}

fn press_start_over(tab: BrowserTab) { tab.click(role(:button, "Start over")) }

test "the work outlasts a slip onto Start over, and a reload" {
  tab = open_with_some_work()
  press_start_over(tab)
  tab.reload()
  expect has_the_work(tab)
}

test "Start over asks first, takes no keys meanwhile, and keeps the work on Escape" {
  tab = open_with_some_work()
  press_start_over(tab)
  expect tab.is_visible("Start Splash 1 over?")
  expect tab.is_visible("Its ink and pencil marks will be rubbed out.")
  expect tab.is_focused("Keep my work")
  for key in ["5", "h", "escape"] { tab.press(key) }
  expect tab.count(css("dialog, .hint")) == 0 and has_the_work(tab)
  tab.reload()
  expect has_the_work(tab)
}

test "saying yes clears that sheet alone, and Undo brings its work back" {
  tab = open_with_some_work()
  tab.click("Next sheet")
  blank = drawn_line(tab, 0)
  tab.press("1")
  marked = drawn_line(tab, 0)
  tab.back()
  press_start_over(tab)
  tab.click("Rub it all out")
  expect drawn_line(tab, 0).contains(" ??=114 ") and penciled(tab, 0, 8, 0) == ""
  tab.forward()
  expect drawn_line(tab, 0) == marked and marked != blank
  tab.back()
  tab.click("Undo")
  expect has_the_work(tab)
}
