// Which hints count in the results.
import random
import test_tabs { open_tab, role }
import ../playing { write }
import ../reading { box, drawn_line, penciled }
import ./helpers { hint_words, hints_counted }

with test_tabs

test "a hint counts unless it shows what its sheet's last one did, over the same ink" {
  set_time_limit(120s)
  var rng = random.new(each(1..=3))
  tab = open_tab("/?sheet=splash-1")
  var at = 0, counts = [0, 0], last_seen: List<List<Text>> = [[], []]
  for _ in 0..20 {
    tab.click(box(rng.below(2), rng.below(3), 1))
    match rng.below(6) {
      0 => tab.press("{rng.below(10)}")
      1 => tab.press("ctrl+z")
      2 => for key in ["4", "ctrl+z"] { tab.press(key) }
      3 => for key in ["p", "4", "p"] { tab.press(key) }
      else => {
        tab.click(role(:link, if at == 0 { "Next sheet" } else { "Previous sheet" }))
        at = 1 - at
      }
    }

    tab.press("h")
    while tab.is_visible("Show me how") or tab.is_visible("Next step") { tab.press("h") }
    seen = hint_words(tab) + [drawn_line(tab, 0), drawn_line(tab, 1)]
    if seen != last_seen[at] { counts[at] += 1 }
    last_seen[at] = seen
    tab.press("escape")
    expect hints_counted(tab, "splash-{at + 1}") == counts[at]
  }

  expect 4 < counts[0] + counts[1] < 20
}

test "the same sum and marks are one hint, whichever of their frames it's asked from" {
  tab = open_tab("/")
  for frame in 1..=3 {
    write(tab, 0, frame, 0, "h")
    tab.press("escape")
  }

  expect hints_counted(tab, "splash-1") == 1
}

test "the same hint counts again once the ink has changed" {
  tab = open_tab("/")
  for key in ["2", "h", "escape", "h", "1", "h"] { tab.press(key) }
  expect hints_counted(tab, "splash-1") == 2
}

test "Fill in isn't counted as a hint" {
  tab = open_tab("/")
  tab.press("f")
  expect penciled(tab, 0, 0, 1) != "" and hints_counted(tab, "splash-1") == 0
}
