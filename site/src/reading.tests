// Reads the sheet back from what the page has drawn.
import test_tabs { BrowserTab, css }

// Boxes are counted from 0 here, as in the code.
pub fn box(bowler: Int, frame: Int, ball: Int) -> Text { css("#box-{bowler}-{frame}-{ball}") }

fn handwriting(tab: BrowserTab, selector: Str) -> Text? {
  target = css("{selector} > .handwriting")
  if tab.count(target) == 0 { none } else { tab.attribute(target, "data-text") }
}

// One bowler's line, written as "7?=7 X 9/ …".
pub fn drawn_line(tab: BrowserTab, bowler: Int) -> Text {
  var words = List<Text>()
  for frame in 0..10 {
    var word = ""
    for ball in 0..if frame == 9 { 3 } else { 2 } {
      word.add(handwriting(tab, "#box-{bowler}-{frame}-{ball}") else "?")
    }

    if handwriting(tab, "#total-{bowler}-{frame}") is some(total) { word.add("={total}") }
    words.push(word)
  }

  words.join(" ").replace("–", "-")
}

pub fn penciled(tab: BrowserTab, bowler: Int, frame: Int, ball: Int) -> Text {
  marks = "#box-{bowler}-{frame}-{ball} .pencil .handwriting"
  List
    .filled_by(
      tab.count(css(marks)),
      i => tab.attribute(css("{marks}:nth-child({i + 1})"), "data-text") else "",
    )
    .join("")
}

pub fn selected(tab: BrowserTab) -> Text? { tab.attribute(css(".roll[aria-current=true]"), "id") }

// Clicks a box, and presses a key.
pub fn write(tab: BrowserTab, bowler: Int, frame: Int, ball: Int, key: Str) {
  tab.click(box(bowler, frame, ball))
  tab.press(key)
}
