import test_tabs { BrowserTab, css, open_tab, role, wait }
import ./playing { write }
import ./reading { drawn_line, penciled, saved_work }

with test_tabs

// Inks a 3 in Lou's frame 8, and pencils 8 and 9 in frame 9.
fn open_with_some_work() -> BrowserTab {
  tab = open_tab("/?sheet=splash-1")
  write(tab, 0, 7, 0, "3")
  tab.press("p")
  for key in ["8", "9"] { write(tab, 0, 8, 0, key) }
  tab.press("p")
  tab
}

fn has_the_work(tab: BrowserTab) -> Bool {
  drawn_line(tab, 0) == "7?=7 3? ??=46 ?1=55 X 9?=83 3?=96 3?=114 ??=133 ???=150"
    and penciled(tab, 0, 8, 0) == "89"
}

fn press_start_over(tab: BrowserTab) { tab.click(role(:button, "Start over")) }

test "the work outlasts a slip onto Start over, and a reload" {
  tab = open_with_some_work()
  press_start_over(tab)
  tab.reload()
  expect has_the_work(tab)
}

test "Start over asks first, takes no keys meanwhile, and keeps the work on Escape" {
  tab = open_with_some_work()
  press_start_over(tab)
  expect tab.is_visible("Start Splash 1 over?")
  expect tab.is_visible("Its ink and pencil marks will be rubbed out.")
  expect tab.is_focused("Keep my work")
  for key in ["5", "h", "escape"] { tab.press(key) }
  expect tab.count(css("dialog, .hint")) == 0 and has_the_work(tab)
  tab.reload()
  expect has_the_work(tab)
}

test "saying yes clears that sheet alone, and Undo brings its work back" {
  tab = open_with_some_work()
  tab.click("Next sheet")
  blank = drawn_line(tab, 0)
  tab.press("1")
  marked = drawn_line(tab, 0)
  tab.back()
  press_start_over(tab)
  tab.click("Rub it all out")
  expect drawn_line(tab, 0).contains(" ??=114 ") and penciled(tab, 0, 8, 0) == ""
  tab.forward()
  expect drawn_line(tab, 0) == marked and marked != blank
  tab.back()
  tab.click("Undo")
  expect has_the_work(tab)
}

// A toast can still be reached from a dialog, and is outside it.
type Focus = as_opened | on_the_words | on_a_toast | after_a_toast
type WayOut = keep | escape | reload | back

test "short of a yes, no key and no way out of the question changes what's saved" {
  set_time_limit(120s)
  tab = open_with_some_work()
  for label in ["Next sheet", "Write 1", "Previous sheet", "Copy a link to this sheet"] {
    tab.click(label)
  }

  before = saved_work(tab)
  press_start_over(tab)
  focus = each(Focus.as_opened, Focus.on_the_words, Focus.on_a_toast, Focus.after_a_toast)
  match focus {
    :as_opened => {}
    :on_the_words => tab.click(css("dialog h2"))
    :on_a_toast => tab.focus("Dismiss")
    :after_a_toast => tab.click("Dismiss")
  }

  expect saved_work(tab) == before
  for key in "5 - / x h shift+h ctrl+z ctrl+y p 2 right backspace delete".words() {
    tab.press(key)
    expect saved_work(tab) == before and tab.count(css(".hint")) == 0
  }

  // A toast that has the focus takes the first Escape for itself.
  if focus == :on_a_toast { tab.press("escape") }
  match each(WayOut.keep, WayOut.escape, WayOut.reload, WayOut.back) {
    :keep => tab.click("Keep my work")
    :escape => tab.press("escape")
    :reload => tab.reload()
    :back => tab.back()
  }

  expect saved_work(tab) == before and tab.count(css("dialog")) == 0
}

test "a yes is for the sheet that was named, whatever other tabs do meanwhile" {
  tab = open_with_some_work()
  press_start_over(tab)
  other = open_tab("/?sheet=splash-1")
  other.press("2")
  other.click("Flood")
  other.press("1")
  flood = drawn_line(other, 0)
  wait(1s)
  tab.click("Rub it all out")
  wait(1s)
  expect tab.is_disabled(role(:button, "Start over")) and drawn_line(other, 0) == flood
  tab.press("ctrl+z")
  expect drawn_line(tab, 0).starts_with("72") and penciled(tab, 0, 8, 0) == "89"
}
