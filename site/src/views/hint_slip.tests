import test_tabs { BoundingBox, BrowserTab, css, open_tab, wait }
import ../playing { open_but_for_roys, open_with, pencil }
import ../reading { box }
import ../rules/deal { SheetId, deal }
import ../rules/solving { first_hint_where }

with test_tabs

// Boxes may be a part of a pixel out, since scrolling goes by whole ones.
fn is_inside(inner: BoundingBox, outer: BoundingBox) -> Bool {
  inner.x > outer.x - 1.0
    and inner.y > outer.y - 1.0
    and inner.x + inner.width < outer.x + outer.width + 1.0
    and inner.y + inner.height < outer.y + outer.height + 1.0
}

// Expects the whole slip and the selected box to be in the window, and any marks above the buttons.
fn expect_in_sight(tab: BrowserTab, width: Int, height: Int) {
  window = BoundingBox { x: 0.0, y: 0.0, width: F64(width), height: F64(height) }
  slip = tab.bounding_box(css(".hint"))
  cursor = tab.bounding_box(css(".roll[aria-current=true]"))
  expect is_inside(slip, window) and is_inside(cursor, window)
  expect tab.bounding_boxes(css("aside, .pinned svg")).all(cover => not cover.overlaps(cursor))
  buttons = tab.bounding_boxes(css(".hint footer button"))
  expect buttons.all(button => is_inside(button, slip) and button.y == buttons[0].y)
  if tab.is_visible("Write it in") {
    above_buttons = BoundingBox { ..slip, height: tab.bounding_box("Write it in").y - slip.y }
    expect is_inside(tab.bounding_box("Write it in"), slip)
    expect tab.bounding_boxes(css(".answers li")).all(mark => is_inside(mark, above_buttons))
  }
}

test "on a phone, the second hint's three marks are in sight, and its rules can be reached" {
  (width, height) = each((375, 667), (360, 640))
  tab = open_tab("/")
  tab.resize(width, height)
  for label in ["Hint", "Show me how", "Write it in", "Hint", "Show me how"] { tab.click(label) }
  expect tab.texts(css(".answers li b")) == ["a spare", "a strike", "8"]
  expect_in_sight(tab, width, height)
  rules = css(".hint .rules", showing: "A strike earns 10 plus the next two rolls.")
  for _ in 0..20 {
    if is_inside(tab.bounding_box(rules), tab.bounding_box(css(".words"))) { break }
    tab.scroll_by(css(".words"), 0.0, 20.0)
  }

  expect is_inside(tab.bounding_box(rules), tab.bounding_box(css(".words")))
  expect_in_sight(tab, width, height)
}

// The sign shrinks to nothing when it isn't wanted. It follows the scrolling by a frame.
fn says_more(tab: BrowserTab) -> Bool {
  wait(50ms)
  tab.bounding_box(css(".more", text: "More below")).height > 0.0
}

// Expects a step to open at its beginning, and to say that there's more just if there is. It leaves
// the step at its end.
fn expect_readable(tab: BrowserTab) {
  parts = css(".words p, .words .sum")
  words = tab.bounding_box(css(".words"))
  at_first = tab.bounding_boxes(parts)
  does_fit = at_first.all(part => is_inside(part, words))
  expect is_inside(at_first[0], words)
  expect says_more(tab) == not does_fit
  if does_fit { return }
  expect is_inside(tab.bounding_box(css(".more")), words)
  tab.scroll_by(css(".words"), 0.0, 5000.0)
  at_last = tab.bounding_boxes(parts)
  end = at_last[at_last.size - 1]
  expect is_inside(BoundingBox { ..end, y: end.y + end.height, height: 0.0 }, words)
  expect not says_more(tab)
}

// The windows are at each end of each of the page's three layouts.
test "each step of a hint can be read, with its marks and its box in sight, in any window" {
  set_time_limit(120s)
  (width, height) = each((360, 640), (700, 640), (701, 640), (1099, 640), (1100, 640), (1920, 640))

  // The first has the most marks of any hint on 600 sheets of each level. The second has four
  // steps.
  (number, marks) = each((243, 8), (2, 5))
  id = SheetId { level: :flood, number }
  (notes, deduction) = first_hint_where(deal(id), next => next.answers.size == marks)
  tab = open_with(id, notes)
  tab.resize(width, height)
  tab.click(box(0, 0, 0))
  tab.click("Hint")
  for _ in deduction.steps {
    tab.press("h")
    expect_in_sight(tab, width, height)
    expect_readable(tab)
  }

  expect tab.count(css(".answers li")) == marks
}

test "on a phone, a step with long words for a frame keeps its marks and its box in sight" {
  set_time_limit(120s)
  tab = open_tab("/?sheet=flood-2")
  tab.resize(360, 640)
  for _ in 0..55 { tab.press("h") }
  expect tab.texts(css(".answers li b")) == ["9", "a miss"] and tab.is_visible("Write it in")
  expect_in_sight(tab, 360, 640)
  expect_readable(tab)
}

test "a hint that grows doesn't cover a box that was picked while it was short" {
  set_time_limit(120s)
  (width, height) = each((360, 640), (800, 640), (1099, 640), (1920, 640))
  tab = open_tab("/?sheet=flood-243")
  tab.resize(width, height)
  tab.press("h")
  for _ in 0..3 {
    for _ in 0..3 { tab.press("down") }
    tab.press("h")
    expect_in_sight(tab, width, height)
    tab.click("Back")
  }
}

test "a step's three buttons and its box are in sight, and Pencil it in leaves the others in place" {
  set_time_limit(120s)
  (width, height) = each((360, 640), (701, 640), (1100, 640))
  tab = open_but_for_roys(6)
  tab.resize(width, height)
  for label in ["Hint", "Show me how"] { tab.click(label) }
  expect tab.texts(css(".hint footer button")) == ["Pencil it in", "Back", "Next step"]
  expect_in_sight(tab, width, height)
  back = tab.bounding_box("Back")
  tab.click("Pencil it in")
  expect_in_sight(tab, width, height)
  expect tab.bounding_box("Back") == back
}

// No one sum on 2,000 Flood sheets reaches more lost rolls than these, which are all on one line.
const longest_run: List<(Int, Int, Text)> = [
  (0, 0, "9x"), (1, 1, "13"), (2, 1, "0/"), (3, 0, "07"), (3, 1, "15"), (4, 0, "2x"), (5, 1, "1/"),
  (6, 0, "5x"), (7, 0, "3x"), (8, 0, "4x"), (9, 0, "0x"), (9, 1, "79"), (9, 2, "1"),
]

test "pencil marks can let one sum settle thirteen marks, which are all in sight" {
  set_time_limit(120s)
  tab = open_tab("/?sheet=flood-738")
  for (frame, ball, keys) in longest_run { pencil(tab, 3, frame, ball, keys) }
  for (width, height) in [
    (360, 640), (700, 640), (701, 640), (1099, 640), (1100, 640), (1920, 640),
  ] {
    tab.resize(width, height)
    tab.click(box(3, 0, 0))
    for label in ["Hint", "Show me how"] { tab.click(label) }
    expect tab.count(css(".answers li")) == longest_run.size
    expect_in_sight(tab, width, height)
    expect_readable(tab)
    tab.press("escape")
  }
}

test "on a phone, a hint brings the pencil marks that it blames into sight" {
  tab = open_tab("/")
  tab.resize(360, 640)
  pencil(tab, 0, 8, 0, "12")
  tab.click(box(0, 0, 0))
  tab.click("Hint")
  expect tab.is_visible("Rub them out")
  expect_in_sight(tab, 360, 640)
}

test "on a phone, the advice on spares can be read with the pencil marks that it's about" {
  tab = open_tab("/")
  tab.resize(360, 640)
  pencil(tab, 0, 7, 1, "7")
  tab.click("Hint")
  expect tab.has_text(css(".hint"), "write a spare")
  expect_in_sight(tab, 360, 640)
  expect_readable(tab)
}
