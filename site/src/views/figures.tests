import test_tabs { css, open_tab }
import ../playing { write }
import ../reading { box, drawn_line, ids }

with test_tabs

test "totals and counts are ticked or crossed as the ink goes in" {
  tab = open_tab("/")
  expect ids(tab, ".right") == [] and ids(tab, ".wrong") == []
  write(tab, 0, 0, 1, "1")
  write(tab, 1, 0, 1, "/")
  expect ids(tab, ".wrong") == ["total-0-0", "count-0"]
  write(tab, 0, 0, 1, "-")
  expect ids(tab, ".right") == ["total-0-0", "count-0"] and ids(tab, ".wrong") == []
}

test "a lost total is written in once the bonus roll is known" {
  tab = open_tab("/")
  write(tab, 0, 0, 1, "-")
  write(tab, 0, 1, 1, "/")
  expect drawn_line(tab, 0).starts_with("7-=7 3/ ??=46")
  write(tab, 0, 2, 0, "x")
  expect drawn_line(tab, 0).starts_with("7-=7 3/=27 X=46")
  expect ids(tab, ".worked-out") == ["total-0-1"]
}

test "more than ten pins in a frame is shown in that frame" {
  tab = open_tab("/")
  write(tab, 0, 0, 1, "8")
  expect ids(tab, ".illegal") == ["box-0-0-1"]
  expect tab.attribute(box(0, 0, 1), "aria-label")?.ends_with("8, which can't be bowled") == true
  tab.press("backspace")
  expect tab.count(css(".illegal")) == 0
}

test "an illegal frame doesn't take away the verdicts and totals that never needed it" {
  tab = open_tab("/")
  write(tab, 0, 0, 1, "1")
  write(tab, 0, 1, 1, "2")
  expect drawn_line(tab, 0).starts_with("71=7 32=12 ") and ids(tab, ".wrong").has("total-0-0")
  write(tab, 0, 2, 0, "7")
  write(tab, 0, 2, 1, "8")
  expect drawn_line(tab, 0).starts_with("71=7 32=12 78=46")
  expect ids(tab, ".wrong").has("total-0-0")
}

test "an illegal frame is shown on its own bowler's line" {
  tab = open_tab("/")
  write(tab, 1, 0, 1, "5")
  expect ids(tab, ".illegal") == ["box-1-0-1"]
}

test "a tick and a cross look and read differently" {
  tab = open_tab("/")
  write(tab, 0, 0, 1, "-")
  write(tab, 1, 0, 1, "1")
  expect ["total-0-0", "total-1-0", "count-0"].map(id => tab.attribute(css("#{id}"), "aria-label"))
    == [
      "Lou's total after frame 1: 7, which adds up",
      "Ned's total after frame 1: 20, which doesn't add up",
      "The team knocked down 17 pins in frame 1, which doesn't add up",
    ]

  // A tick is one stroke, and a cross is two.
  strokes = ["total-0-0", "total-1-0"].map(
    id => tab.attribute(css("#{id} .sign path"), "d")?.bytes.count(letter => letter == 'M')
  )
  expect strokes == [1, 2]
}
