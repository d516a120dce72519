import test_tabs { BoundingBox, BrowserTab, css, open_tab }

with test_tabs

// Boxes may be a part of a pixel out, since scrolling goes by whole ones.
fn is_inside(inner: BoundingBox, outer: BoundingBox) -> Bool {
  inner.x > outer.x - 1.0
    and inner.y > outer.y - 1.0
    and inner.x + inner.width < outer.x + outer.width + 1.0
    and inner.y + inner.height < outer.y + outer.height + 1.0
}

// Expects the whole slip and the selected box to be in the window, and any marks above the buttons.
fn expect_in_sight(tab: BrowserTab, width: Int, height: Int) {
  window = BoundingBox { x: 0.0, y: 0.0, width: F64(width), height: F64(height) }
  slip = tab.bounding_box(css(".hint"))
  cursor = tab.bounding_box(css(".roll[aria-current=true]"))
  expect is_inside(slip, window) and is_inside(cursor, window)
  expect tab.bounding_boxes(css("aside, .pinned svg")).all(cover => not cover.overlaps(cursor))
  if tab.is_visible("Write it in") {
    above_buttons = BoundingBox { ..slip, height: tab.bounding_box("Write it in").y - slip.y }
    expect is_inside(tab.bounding_box("Write it in"), slip)
    expect tab.bounding_boxes(css(".answers li")).all(mark => is_inside(mark, above_buttons))
  }
}

test "on a phone, the second hint's three marks are in sight, and its rules can be reached" {
  (width, height) = each((375, 667), (360, 640))
  tab = open_tab("/")
  tab.resize(width, height)
  for label in ["Hint", "Show me how", "Write it in", "Hint", "Show me how"] { tab.click(label) }
  expect tab.texts(css(".answers li b")) == ["a spare", "a strike", "8"]
  expect_in_sight(tab, width, height)
  rules = css(".hint .rules", showing: "A strike earns 10 plus the next two rolls.")
  for _ in 0..20 {
    if is_inside(tab.bounding_box(rules), tab.bounding_box(css(".words"))) { break }
    tab.scroll_by(css(".words"), 0.0, 20.0)
  }

  expect is_inside(tab.bounding_box(rules), tab.bounding_box(css(".words")))
  expect_in_sight(tab, width, height)
}
