// Reads back what the page has drawn, and what it has saved. Nothing here changes the page.
import test_tabs { BrowserTab, css }
import ./rules/samples { hyphenated }

// Boxes are counted from 0 here, as in the code.
pub fn box(bowler: Int, frame: Int, ball: Int) -> Text { css("#box-{bowler}-{frame}-{ball}") }

fn handwriting(tab: BrowserTab, selector: Str) -> Text? {
  target = css("{selector} > .handwriting")
  if tab.count(target) == 0 { none } else { tab.attribute(target, "data-text") }
}

// One bowler's line, written as "7?=7 X 9/ …".
pub fn drawn_line(tab: BrowserTab, bowler: Int) -> Text {
  var words = List<Text>()
  for frame in 0..10 {
    var word = ""
    for ball in 0..if frame == 9 { 3 } else { 2 } {
      word.add(handwriting(tab, "#box-{bowler}-{frame}-{ball}") else "?")
    }

    if handwriting(tab, "#total-{bowler}-{frame}") is some(total) { word.add("={total}") }
    words.push(word)
  }

  hyphenated(words.join(" "))
}

pub fn penciled(tab: BrowserTab, bowler: Int, frame: Int, ball: Int) -> Text {
  marks = "#box-{bowler}-{frame}-{ball} .pencil .handwriting"
  List
    .filled_by(
      tab.count(css(marks)),
      i => tab.attribute(css("{marks}:nth-child({i + 1})"), "data-text") else "",
    )
    .join("")
}

// Each box that has pencil marks, in reading order, such as "0-7-1 2/".
pub fn all_penciled(tab: BrowserTab) -> List<Text> {
  var found = List<Text>()
  for bowler in 0..tab.count(css(".name")) {
    for frame in 0..10 {
      for ball in 0..3 {
        marks = hyphenated(penciled(tab, bowler, frame, ball))
        if not marks.is_empty() { found.push("{bowler}-{frame}-{ball} {marks}") }
      }
    }
  }

  found
}

pub fn selected(tab: BrowserTab) -> Text? { tab.attribute(css(".roll[aria-current=true]"), "id") }

// The ids of the boxes, totals and counts that have a class, in the order of the sheet.
pub fn ids(tab: BrowserTab, class: Str) -> List<Text> {
  var all = List<Text>()
  for bowler in 0..tab.count(css(".name")) {
    for frame in 0..10 {
      all.append(List.filled_by(3, ball => "box-{bowler}-{frame}-{ball}"))
      all.push("total-{bowler}-{frame}")
    }
  }

  all.append(List.filled_by(10, frame => "count-{frame}"))
  all.filter(id => tab.count(css("#{id}{class}")) > 0)
}

// The boxes that bonus arrows point to, such as "1-2-0".
pub fn arrows(tab: BrowserTab) -> List<Text> {
  List.filled_by(
    tab.count(css(".bonus")),
    i => tab.attribute(css(".arrows > path:nth-of-type({i + 1})"), "data-to") else "",
  )
}

// This is spelled out apart from the page's own, since a new key would lose everyone's work.
pub const work_key = "soggy-bowling/work"

pub fn saved_work(tab: BrowserTab) -> Text? { tab.stored(:local, work_key) }
