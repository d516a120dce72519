// Reads the sheet back from what the page has drawn.
import json
import test_tabs { BrowserTab, css, open_tab, role }
import ./rules/deal { SheetId, deal }
import ./rules/notes { Notes }
import ./rules/samples { hyphenated }
import ./rules/solving { all_but }

// Boxes are counted from 0 here, as in the code.
pub fn box(bowler: Int, frame: Int, ball: Int) -> Text { css("#box-{bowler}-{frame}-{ball}") }

fn handwriting(tab: BrowserTab, selector: Str) -> Text? {
  target = css("{selector} > .handwriting")
  if tab.count(target) == 0 { none } else { tab.attribute(target, "data-text") }
}

// One bowler's line, written as "7?=7 X 9/ …".
pub fn drawn_line(tab: BrowserTab, bowler: Int) -> Text {
  var words = List<Text>()
  for frame in 0..10 {
    var word = ""
    for ball in 0..if frame == 9 { 3 } else { 2 } {
      word.add(handwriting(tab, "#box-{bowler}-{frame}-{ball}") else "?")
    }

    if handwriting(tab, "#total-{bowler}-{frame}") is some(total) { word.add("={total}") }
    words.push(word)
  }

  hyphenated(words.join(" "))
}

pub fn penciled(tab: BrowserTab, bowler: Int, frame: Int, ball: Int) -> Text {
  marks = "#box-{bowler}-{frame}-{ball} .pencil .handwriting"
  List
    .filled_by(
      tab.count(css(marks)),
      i => tab.attribute(css("{marks}:nth-child({i + 1})"), "data-text") else "",
    )
    .join("")
}

// Each box that has pencil marks, in reading order, such as "0-7-1 2/".
pub fn all_penciled(tab: BrowserTab) -> List<Text> {
  var found = List<Text>()
  for bowler in 0..tab.count(css(".name")) {
    for frame in 0..10 {
      for ball in 0..3 {
        marks = hyphenated(penciled(tab, bowler, frame, ball))
        if not marks.is_empty() { found.push("{bowler}-{frame}-{ball} {marks}") }
      }
    }
  }

  found
}

pub fn selected(tab: BrowserTab) -> Text? { tab.attribute(css(".roll[aria-current=true]"), "id") }

// Opens a sheet that already has this work on it.
pub fn open_with(id: SheetId, notes: Notes) -> BrowserTab {
  tab = open_tab("/")
  work = "\{\"sheets\":\{\"{id.text()}\":\{\"notes\":{json.encode(notes)}\}\}\}"
  tab.store(:local, "soggy-bowling/work", work)
  tab.visit("/?sheet={id.text()}")
  tab
}

// Flood 1, with every lost roll inked but for those in one of Roy's frames.
pub fn open_but_for_roys(frame: Int) -> BrowserTab {
  id = SheetId { level: :flood, number: 1 }
  open_with(id, all_but(deal(id).puzzle, 1, frame))
}

// Clicks a box, and presses a key.
pub fn write(tab: BrowserTab, bowler: Int, frame: Int, ball: Int, key: Str) {
  tab.click(box(bowler, frame, ball))
  tab.press(key)
}

// Takes up the pencil, presses each of these keys in a box, and puts it down again.
pub fn pencil(tab: BrowserTab, bowler: Int, frame: Int, ball: Int, keys: Str) {
  tab.click(box(bowler, frame, ball))
  for key in "p{keys}p".chars { tab.press("{key}") }
}

pub fn start_over(tab: BrowserTab) {
  tab.click(role(:button, "Start over"))
  tab.click("Rub it all out")
}

// The ids of the boxes, totals and counts that have a class, in the order of the sheet.
pub fn ids(tab: BrowserTab, class: Str) -> List<Text> {
  var all = List<Text>()
  for bowler in 0..tab.count(css(".name")) {
    for frame in 0..10 {
      all.append(List.filled_by(3, ball => "box-{bowler}-{frame}-{ball}"))
      all.push("total-{bowler}-{frame}")
    }
  }

  all.append(List.filled_by(10, frame => "count-{frame}"))
  all.filter(id => tab.count(css("#{id}{class}")) > 0)
}

// The boxes that bonus arrows point to, such as "1-2-0".
pub fn arrows(tab: BrowserTab) -> List<Text> {
  List.filled_by(
    tab.count(css(".bonus")),
    i => tab.attribute(css(".arrows > path:nth-of-type({i + 1})"), "data-to") else "",
  )
}
