import test_tabs { BrowserTab, css, open_tab }
import ../playing { open_with, write }
import ../reading { drawn_line, ids }
import ../rules/deal { deal }
import ../rules/solving { all_but, solved_notes }

with test_tabs

const answers: List<Text> = ["7- 3/ x 81 x 9- 3/ 3/ 8/ 9/7", "6/ x x x -4 7- 61 8/ 1/ 9/7"]

// Types both games into the first sheet, over the dry boxes too.
fn type_answers(tab: BrowserTab) {
  for bowler, line in answers {
    for frame, word in line.words().list() {
      for ball in 0..word.size { write(tab, bowler, frame, ball, word[ball..ball + 1]) }
    }
  }
}

test "the last right mark finishes the sheet, and the results are the games'" {
  tab = open_tab("/")
  expect tab.texts(css("#progress")) == ["19 frames to go."]
  expect tab.count(css(".wet")) == 1
  type_answers(tab)
  expect tab.count(css(".wet")) == 0
  expect drawn_line(tab, 1) == "6/=20 X=50 X=70 X=84 -4=88 7-=95 61=102 8/=113 1/=132 9/7=149"
  expect tab.texts(css("#summary")) == ["Bowl Weevils scored 299. You didn't take a single hint."]
  expect tab.texts(css(".finish li"))
    == ["Lou 2 strikes, 5 spares 150", "Ned 3 strikes, 4 spares 149"]
  expect tab.is_visible("RECOVERED") and tab.is_disabled("Hint")
  tab.click("Spill another")
  expect tab.address() == "/?sheet=splash-2" and not tab.is_visible("RECOVERED")
}

test "a full sheet with one wrong mark isn't finished, and says where to look" {
  tab = open_tab("/")
  type_answers(tab)
  write(tab, 1, 9, 2, "6")
  expect tab.texts(css("#progress")) == ["Every frame is filled in. What's in red doesn't add up."]
  expect ids(tab, ".wrong") == ["count-9"] and not tab.is_visible("RECOVERED")
  for key in ["h", "h", "7"] { tab.press(key) }
  tab.reload()
  expect tab.texts(css("#summary")) == ["Bowl Weevils scored 299. You took 1 hint."]
}

test "a finished sheet has no hint, and Undo and Redo take the finish away and bring it back" {
  id = SheetId { level: :splash, number: 1 }
  tab = open_with(id, all_but(deal(id).puzzle, 1, 9))
  no_hints: List<Text> = ["Bowl Weevils scored 299. You didn't take a single hint."]
  expect tab.texts(css("#progress")) == ["1 frame to go."]
  for ball, key in ["9", "/", "7"] { write(tab, 1, 9, ball, key) }
  expect tab.is_visible("RECOVERED")
  tab.press("h")
  expect tab.count(css(".hint")) == 0 and tab.texts(css("#summary")) == no_hints
  tab.click("Undo")
  expect tab.count(css(".finish")) == 0 and not tab.is_visible("RECOVERED")
  expect drawn_line(tab, 1).ends_with(" 9/?") and tab.texts(css("#progress")) == ["1 frame to go."]
  tab.click("Redo")
  expect tab.texts(css("#summary")) == no_hints and drawn_line(tab, 1).ends_with(" 9/7=149")
}

test "bowlers who tie keep the sheet's order in the results" {
  id = SheetId { level: :spill, number: 24 }
  tab = open_with(id, solved_notes(deal(id).puzzle))
  expect tab.texts(css(".name")) == ["Walt", "Zeke", "Tess"]
  expect tab.texts(css(".finish li")).map(row => "{row.cut(' ').0}") == ["Walt", "Tess", "Zeke"]
  expect tab.texts(css(".finish li b")) == ["158", "158", "133"]
}

test "a hint that's opened three times is one hint" {
  tab = open_tab("/")
  for _ in 0..3 {
    tab.click("Hint")
    tab.click("Close the hint")
  }

  type_answers(tab)
  expect tab.texts(css("#summary")) == ["Bowl Weevils scored 299. You took 1 hint."]
}

test "Start over keeps the count of hints" {
  tab = open_tab("/")
  for label in [
    "Hint", "Show me how", "Write it in", "Hint", "Close the hint", "Start over", "Rub it all out",
  ] {
    tab.click(label)
  }

  type_answers(tab)
  expect tab.texts(css("#summary")) == ["Bowl Weevils scored 299. You took 2 hints."]
}

test "the sheet after the last is the first" {
  id = SheetId { level: :spill, number: 999_999 }
  tab = open_with(id, solved_notes(deal(id).puzzle))
  tab.click("Spill another")
  expect tab.address() == "/?sheet=spill-1"
}

test "hints alone finish the hardest level, and the best score is listed first" {
  set_time_limit(120s)
  tab = open_tab("/?sheet=flood-4")
  for _ in 0..250 {
    if tab.count(css(".finish")) == 1 { break }
    tab.press("h")
  }

  expect tab.texts(css(".finish li b"))[..3] == ["177", "149", "127"]
  expect tab.count(css(".count.right")) == 10 and tab.count(css(".wrong")) == 0
}

test "random clicks and keys don't break the page" {
  set_time_limit(180s)
  tab = open_tab("/")
  tab.run_random_steps(120)
}
