import test_tabs { css, open_tab }
import ../reading { box, drawn_line, ids, write }

with test_tabs

test "totals and counts are ticked or crossed as the ink goes in" {
  tab = open_tab("/")
  expect ids(tab, ".right") == [] and ids(tab, ".wrong") == []
  write(tab, 0, 0, 1, "1")
  write(tab, 1, 0, 1, "/")
  expect ids(tab, ".wrong") == ["total-0-0", "count-0"]
  write(tab, 0, 0, 1, "-")
  expect ids(tab, ".right") == ["total-0-0", "count-0"] and ids(tab, ".wrong") == []
}

test "a lost total is written in once the bonus roll is known" {
  tab = open_tab("/")
  write(tab, 0, 0, 1, "-")
  write(tab, 0, 1, 1, "/")
  expect drawn_line(tab, 0).starts_with("7-=7 3/ ??=46")
  write(tab, 0, 2, 0, "x")
  expect drawn_line(tab, 0).starts_with("7-=7 3/=27 X=46")
}

test "more than ten pins in a frame is shown in that frame" {
  tab = open_tab("/")
  write(tab, 0, 0, 1, "8")
  expect ids(tab, ".illegal") == ["box-0-0-1"]
  expect tab.attribute(box(0, 0, 1), "aria-label")?.ends_with("8, which can't be bowled") == true
  tab.press("backspace")
  expect tab.count(css(".illegal")) == 0
}
