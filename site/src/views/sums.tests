import test_tabs { BrowserTab, css, open_tab }
import ../playing { write }
import ../reading { arrows, box }

with test_tabs

fn sum(tab: BrowserTab, id: Str) -> List<Text> { tab.texts(css("#{id} p, #{id} .sum")) }

test "the sums follow the selected frame and the ink" {
  tab = open_tab("/")
  write(tab, 0, 1, 1, "/")
  expect sum(tab, "totals-sum")
    == ["Frames 2 and 3 scored 46 − 7 = 39.", "Frame 2 ? spare: 10 + ? + Frame 3 ? = 39"]
  write(tab, 0, 2, 0, "x")
  write(tab, 0, 3, 0, "8")
  expect sum(tab, "totals-sum")
    == ["Frame 4 scored 55 − 46 = 9. That adds up.", "Frame 4 9 open: 8 + 1 = 9"]
  expect sum(tab, "count-sum")
    == ["The team knocked down 19 pins in frame 4.", "Lou 9 + Ned ? = 19"]
  tab.press("7")
  tab.click(box(0, 2, 0))
  expect sum(tab, "totals-sum") == [
    "Frames 2 and 3 scored 46 − 7 = 39. Your marks can't make that.",
    "Frame 2 20 spare: 10 + 10 + Frame 3 18 strike: 10 + 7 + 1 = 39",
  ]
}

test "the sums and their verdicts are the selected bowler's and frame's" {
  tab = open_tab("/")
  write(tab, 1, 6, 1, "2")
  expect sum(tab, "totals-sum")
    == ["Frame 7 scored 102 − 95 = 7. Your marks can't make that.", "Frame 7 8 open: 6 + 2 = 7"]
  for ball, key in ["9", "/", "7"] { write(tab, 0, 9, ball, key) }
  expect sum(tab, "totals-sum")
    == ["Frame 10 scored 150 − 133 = 17. That adds up.", "Frame 10 17 9 + 1 + 7 = 17"]
  for ball, key in ["x", "3", "4"] { write(tab, 1, 9, ball, key) }
  expect sum(tab, "count-sum")
    == ["The team knocked down 34 pins in frame 10. That adds up.", "Lou 17 + Ned 17 = 34"]
}

test "a frame past the last total says so" {
  tab = open_tab("/")
  tab.click(box(1, 9, 0))
  expect sum(tab, "totals-sum") == ["No total survived from frame 10 on.", "Frame 10 ?"]
}

test "arrows lead from a strike or a spare to its bonus rolls" {
  tab = open_tab("/")
  expect arrows(tab) == []
  write(tab, 1, 0, 1, "/")
  expect arrows(tab) == ["1-1-0"]
  write(tab, 1, 2, 0, "x")
  write(tab, 1, 1, 0, "x")
  expect arrows(tab) == ["1-2-0", "1-3-0"]
}
