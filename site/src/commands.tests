import test_tabs { BrowserTab, css, open_tab }
import ./reading { drawn_line }

with test_tabs

fn hold(tab: BrowserTab, key: Str, repeats: Int) {
  tab.key_down(key)
  for _ in 0..repeats { tab.key_repeat(key) }
  tab.key_up(key)
}

test "a held H opens one hint, and Shift+H goes on with it" {
  tab = open_tab("/")
  hold(tab, "h", 60)
  expect tab.is_visible("Show me how") and tab.is_disabled("Undo")
  for _ in 0..2 { tab.press("shift+h") }
  expect drawn_line(tab, 0).starts_with("7-=7 3? ") and tab.count(css(".hint")) == 0
}

test "a held P takes up the pencil, and Shift+P puts it down" {
  tab = open_tab("/")
  hold(tab, "p", 5)
  expect tab.attribute("Pencil", "aria-pressed") == "true"
  tab.press("shift+p")
  expect tab.attribute("Pencil", "aria-pressed") == "false"
}

test "Enter, held on the Hint button, opens one hint" {
  tab = open_tab("/")
  tab.focus("Hint")
  hold(tab, "enter", 60)
  expect tab.is_visible("Show me how") and tab.is_disabled("Undo")
}
