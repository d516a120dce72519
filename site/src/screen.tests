import test_tabs { css, open_tab }

with test_tabs

test "the code turns the sheet at just the width where the style sheets fold the keypad" {
  (width, is_phone) = each((700, true), (701, false))
  tab = open_tab("/")
  tab.resize(width, 640)
  is_sheet_turned = tab.count(css(".pinned")) == 1
  is_keypad_folded = tab.bounding_box("Write strike").y > tab.bounding_box("Write miss").y
  expect is_sheet_turned == is_phone and is_keypad_folded == is_phone
}
