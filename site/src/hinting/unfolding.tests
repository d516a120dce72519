// How a hint unfolds on the page, from where to look to the marks that it writes.
import test_tabs { BrowserTab, css, open_tab }
import ../playing { open_with, write }
import ../reading { arrows, box, drawn_line }
import ../rules/bowling { Frame, legal_frames }
import ../rules/deal { SheetId, deal }
import ../rules/solving { first_hint_where }
import ../views/explain { explain }
import ../views/skeptic { is_true_of, rolls_of }
import ../views/words { spoken }
import ./helpers { hint_words }

with test_tabs

test "a hint says where to look, then unfolds the bonus, and only then writes" {
  tab = open_tab("/")
  tab.click(box(1, 1, 0))
  tab.click("Hint")
  expect hint_words(tab)
    == ["You can work out a roll in Ned's frame 2.", "Look at what Ned scored in frame 1."]
  tab.click("Show me how")
  expect hint_words(tab) == [
    "Ned's frame 1 scored 20.",
    "Ned's frame 1 starts with 6.",
    "There is just one way to make 20:",
    "Frame 1 10 + 10 spare = 20",
    "A spare earns 10 plus the next roll.",
    "So Ned's frame 1 is 6 then a spare. Ned's frame 2 is a strike.",
    "Ned, frame 1, roll 2: a spare",
    "frame 2, roll 1: a strike",
  ]
  expect arrows(tab) == ["1-1-0"] and drawn_line(tab, 1).starts_with("6?=20 ??=50")
  tab.click("Write it in")
  expect drawn_line(tab, 1).starts_with("6/=20 X=50 ??") and hint_words(tab) == []
  tab.click("Undo")
  expect drawn_line(tab, 1).starts_with("6?=20 ??=50") and hint_words(tab) == []
}

test "a longer hint can be stepped through both ways" {
  tab = open_tab("/?sheet=splash-3")
  for _ in 0..100 {
    if tab.has_text(css("aside"), "It takes 2 steps.") { break }
    tab.press("h")
  }

  expect hint_words(tab) == [
    "You can work out a roll in Fay's frame 10.",
    "It takes 2 steps. Start with the machine's count for frame 10.",
  ]
  tab.click("Show me how")
  first_step = hint_words(tab)
  expect first_step[0] == "The machine counted 38 pins in frame 10."
  expect tab.is_visible("Hint, step 1 of 2") and tab.count(css(".answers")) == 0
  tab.click("Next step")
  expect tab.is_visible("Hint, step 2 of 2") and tab.count(css(".answers")) == 1
  expect hint_words(tab) == [
    "Fay's frames 9 and 10 scored 176 − 140 = 36.",
    "Fay's frame 10 has 18 pins in all.",
    "There is just one way to make 36:",
    "Frame 9 10 + 8 spare + Frame 10 18 no bonus = 36",
    "A spare earns 10 plus the next roll. Frame 10 scores just its own two or three rolls.",
    "So Fay's frame 10 is 8 then a spare then 8.",
    "Fay, frame 10, roll 1: 8",
    "frame 10, roll 2: a spare",
    "frame 10, roll 3: 8",
  ]
  tab.click("Back")
  expect hint_words(tab) == first_step
}

test "a frame that its own marks settle needs no sum" {
  tab = open_tab("/?sheet=splash-230")
  tab.click("Hint")
  expect tab.is_visible("Its own marks are enough.")
  tab.click("Show me how")
  expect tab.texts(css(".answers li b")) == ["a miss"]
  tab.click("Write it in")
  expect drawn_line(tab, 1).words().list()[8].starts_with("-9")
}

// A strike in the second box tells the first roll, and leaves eleven ways to end the frame.
test "a hint that settles one roll doesn't say that the whole frame is settled" {
  tab = open_tab("/?sheet=splash-4")
  write(tab, 1, 9, 1, "x")
  tab.click("Hint")
  tab.click("Show me how")
  expect hint_words(tab)[0] == "Nothing else can go in this box, with the marks that the frame has."
  expect tab.texts(css(".answers li b")) == ["a strike"]
  tab.click("Write it in")
  expect drawn_line(tab, 1).ends_with(" XX?=181")
}

test "a hint turns to the machine where a total was lost" {
  tab = open_tab("/?sheet=splash-1")
  for ball, key in ["9", "/", "7"] { write(tab, 0, 9, ball, key) }
  for ball, key in ["9", "/"] { write(tab, 1, 9, ball, key) }
  tab.click("Hint")
  expect tab.is_visible("Look at the machine's count for frame 10.")
  tab.click("Show me how")
  expect hint_words(tab) == [
    "The machine counted 34 pins in frame 10.",
    "Ned's frame 10 is a spare and starts with 9.",
    "Ned knocked down the rest, 34 − 17 = 17:",
    "Lou 17 + Ned ? = 34",
    "So Ned's frame 10 is 9 then a spare then 7.",
    "Ned, frame 10, roll 3: 7",
  ]
}

test "a total that can be made in two ways shows both" {
  tab = open_tab("/?sheet=splash-5")
  for _ in 0..100 {
    if tab.count(css(".hint .sum")) > 1 { break }
    tab.press("h")
  }

  expect hint_words(tab) == [
    "Ned's frames 7 and 8 scored 146 − 99 = 47.",
    "Ned's frame 7 is a strike.",
    "There are just 2 ways to make 47:",
    "Frame 7 10 + 10 + 7 strike + Frame 8 10 + 10 strike = 47",
    "Frame 7 10 + 10 + 8 strike + Frame 8 10 + 9 strike = 47",
    "A strike earns 10 plus the next two rolls.",
    "So Ned's frame 9 is 7 then a spare, or 8 then 1.",
  ]
}

// views/explain.tests holds each explanation against the games. This is the rest of the way to the
// player.
test "the page shows all of each step of a long hint, and writes all of its marks" {
  id = SheetId { level: :flood, number: 1 }
  dealt = deal(id)
  names = dealt.names
  (notes, deduction) = first_hint_where(
    dealt,
    next => next.steps.size >= 3
      and next.answers.size >= 3
      and next.steps.any(one => explain(one, next.start(), names).premises.size >= 2),
  )
  tab = open_with(id, notes)
  tab.click(box(0, 0, 0))
  tab.click("Hint")
  expect hint_words(tab)[1].starts_with("It takes {deduction.steps.size} steps.")
  for one in deduction.steps {
    tab.press("h")
    working = explain(one, deduction.start(), names)
    paragraphs: List<Text> = [
      working.evidence,
      working.premises.join(" "),
      working.reasoning,
      working.rules,
      "So {working.conclusions.join(" ")}",
    ]
    expect tab.texts(css(".hint p")) == paragraphs.filter(words => not words.is_empty())
    expect tab.texts(css(".hint .term b"))
      == working.sums.flat_map(terms => terms.map(term => term.figure))
    lit = match one.clue {
      :totals(bowler, span) => "data-total=\"{bowler}-{span.end - 1}\""
      :count(_, frame) => "data-count=\"{frame}\""
    }

    expect tab.count(css(".highlights [{lit}]")) == 1
  }

  expect tab.count(css(".answers li")) == deduction.answers.size
  tab.click("Write it in")
  for answer in deduction.answers {
    label = tab.attribute(box(answer.box.bowler, answer.box.frame, answer.box.ball), "aria-label")
    expect label?.ends_with(": {spoken(answer.mark)}") == true
  }
}

fn after_pressing_h(sheet: Str, times: Int) -> BrowserTab {
  tab = open_tab("/?sheet={sheet}")
  for _ in 0..times { tab.press("h") }
  tab
}

// The ways to bowl a frame that fit what this part of the hint says of it.
fn allowed_by(tab: BrowserTab, part: Str, name: Str, number: Int) -> List<Frame> {
  (_, rest) = tab.texts(css(".hint .{part}"))[0].cut_text("{name}'s frame {number} ")
  (phrase, _) = (rest else panic("the hint doesn't speak of that frame")).cut('.')
  legal_frames(number - 1).filter(frame => is_true_of(phrase, rolls_of(frame, number)))
}

fn offered(tab: BrowserTab) -> List<Text> { tab.texts(css(".answers li b")) }

test "a bonus that's one roll or two is carried whole into the step that splits the frame" {
  set_time_limit(120s)
  (sheet, presses, name, number, bonus, marks) = each(
    ("flood-1", 56, "Roy", 4, 3, "3 then 3"),
    ("spill-13", 68, "Ned", 8, 6, "6 then 3"),
    ("flood-13", 38, "Roy", 10, 7, "7 then 1"),
  )
  possible = legal_frames(number - 1).filter(frame => frame.first == bonus or frame.pins() == bonus)
  tab = after_pressing_h(sheet, presses)
  expect tab.has_text(css(".hint .lead"), "{name}'s frame {number - 1} scored")
  expect allowed_by(tab, "conclusions", name, number) == possible
  tab.press("h")
  expect allowed_by(tab, "premises", name, number) == possible
  expect offered(tab).join(" then ") == marks
}

test "four ways to make a total are carried whole into the machine's count" {
  set_time_limit(120s)
  possible = legal_frames(9).filter(frame => frame.first >= 9 or frame.pins() == 8)
  tab = after_pressing_h("flood-2", 54)
  expect allowed_by(tab, "conclusions", "Lou", 10) == possible
  tab.press("h")
  expect allowed_by(tab, "premises", "Lou", 10) == possible
  expect tab.is_visible("Lou knocked down the rest, 55 − 46 = 9:")
  expect offered(tab) == ["9", "a miss"]
}
