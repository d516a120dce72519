import json { Json }
import random { Rng }
import test_tabs { BrowserTab, css, open_tab, role, wait }
import ./playing { open_but_for_roys, open_with, pencil, start_over, write }
import ./reading { all_penciled, arrows, box, drawn_line, penciled, saved_work, selected }
import ./rules/deal { SheetId, deal }
import ./rules/notes { all_marks, as_scored, can_hold }
import ./rules/samples { hyphenated, symbols }
import ./rules/solving { first_hint_where }
import ./views/explain { explain }
import ./views/words { spoken }

with test_tabs

fn hint_words(tab: BrowserTab) -> List<Text> { tab.texts(css(".hint p, .hint .sum, .hint li")) }

test "a hint says where to look, then unfolds the bonus, and only then writes" {
  tab = open_tab("/")
  tab.click(box(1, 1, 0))
  tab.click("Hint")
  expect hint_words(tab)
    == ["You can work out a roll in Ned's frame 2.", "Look at what Ned scored in frame 1."]
  tab.click("Show me how")
  expect hint_words(tab) == [
    "Ned's frame 1 scored 20.",
    "Ned's frame 1 starts with 6.",
    "There is just one way to make 20:",
    "Frame 1 10 + 10 spare = 20",
    "A spare earns 10 plus the next roll.",
    "So Ned's frame 1 is 6 then a spare. Ned's frame 2 is a strike.",
    "Ned, frame 1, roll 2: a spare",
    "frame 2, roll 1: a strike",
  ]
  expect arrows(tab) == ["1-1-0"] and drawn_line(tab, 1).starts_with("6?=20 ??=50")
  tab.click("Write it in")
  expect drawn_line(tab, 1).starts_with("6/=20 X=50 ??") and hint_words(tab) == []
  tab.click("Undo")
  expect drawn_line(tab, 1).starts_with("6?=20 ??=50") and hint_words(tab) == []
}

test "wrong ink is pointed out before anything is deduced from it" {
  tab = open_tab("/")
  write(tab, 0, 7, 0, "5")
  tab.click(box(1, 0, 1))
  tab.press("h")
  expect tab.is_visible("The ink in Lou, frame 8, first roll is wrong.")
    and selected(tab) == "box-0-7-0"
  tab.click("Rub it out")
  expect drawn_line(tab, 0).contains("??=114")
}

const spare_advice =
  "A number there says that the ball left pins standing. If it cleared them, write a spare."

// Lou's frame 8 is 3 then 7.
test "a hint that blames the true number of pins says that it may need to be a spare" {
  tab = open_tab("/")
  write(tab, 0, 7, 1, "7")
  tab.press("h")
  expect hint_words(tab)
    == ["Something went astray.", "The ink in Lou, frame 8, second roll is wrong.", spare_advice]
  tab.press("/")
  expect hint_words(tab) == [] and tab.count(css(".wrong")) == 0
}

// Were it given only for true numbers, the advice would give the frame away.
test "the advice on spares comes with any number that might be one, and with no other ink" {
  set_time_limit(120s)
  id = SheetId { level: :splash, number: each(1, 3, 4) }
  puzzle = deal(id).puzzle
  tab = open_tab("/?sheet={id.text()}")
  for spot in puzzle.sheet.boxes() {
    if puzzle.sheet.mark(spot) is not none { continue }
    frame = puzzle.team[spot.bowler].frames[spot.frame]
    pins = [frame.first, frame.second, frame.third][spot.ball]

    // A spare gets its true number of pins, and any other roll a wrong one.
    number = if puzzle.answer(spot) == :spare and pins < 10 { pins } else { (pins + 1) % 10 }
    write(tab, spot.bowler, spot.frame, spot.ball, "{number}")
    tab.press("h")
    dry = puzzle.sheet.lines[spot.bowler].cells[spot.frame].marks
    might_be_spare = number > 0 and match spot.ball {
      0 => false
      1 => dry[0] is none
      else => dry[1] is none and dry[0] is not some(:pins(_))
    }

    expect hint_words(tab).has(spare_advice) == might_be_spare
    tab.click("Undo")
  }
}

test "it's the wrong ink that's rubbed out, wherever the player has moved since" {
  tab = open_tab("/")
  write(tab, 1, 0, 1, "/")
  write(tab, 0, 7, 0, "5")
  tab.click("Hint")
  tab.click(box(1, 0, 1))
  tab.click("Rub it out")
  expect drawn_line(tab, 0).contains("??=114") and drawn_line(tab, 1).starts_with("6/=20")
}

test "a hint stays open for pencil marks, and goes with new ink, Escape or another sheet" {
  tab = open_tab("/")
  for key in ["h", "p", "2"] { tab.press(key) }
  expect penciled(tab, 0, 0, 1) == "2" and tab.is_visible("Show me how")
  for key in ["p", "0"] { tab.press(key) }
  expect hint_words(tab) == []
  for key in ["h", "escape"] { tab.press(key) }
  expect hint_words(tab) == []
  tab.click("Flood")
  tab.click(box(3, 9, 0))
  for key in ["h", "h"] { tab.press(key) }
  expect hint_words(tab) != []
  tab.click("Splash")
  expect hint_words(tab) == []
}

test "a hint that blames ink outlasts pencil marks elsewhere, but not one that rubs that ink out" {
  tab = open_tab("/?sheet=splash-1")
  write(tab, 0, 7, 0, "5")
  tab.press("h")
  blamed = hint_words(tab)
  expect blamed == ["Something went astray.", "The ink in Lou, frame 8, first roll is wrong."]
  pencil(tab, 1, 4, 0, "12")
  expect hint_words(tab) == blamed
  pencil(tab, 0, 7, 0, "3")
  expect drawn_line(tab, 0).contains(" ??=114 ") and penciled(tab, 0, 7, 0) == "3"
  expect not is_open(tab)
}

test "a longer hint can be stepped through both ways" {
  tab = open_tab("/?sheet=splash-3")
  for _ in 0..100 {
    if tab.has_text(css("aside"), "It takes 2 steps.") { break }
    tab.press("h")
  }

  expect hint_words(tab) == [
    "You can work out a roll in Fay's frame 10.",
    "It takes 2 steps. Start with the machine's count for frame 10.",
  ]
  tab.click("Show me how")
  first_step = hint_words(tab)
  expect first_step[0] == "The machine counted 38 pins in frame 10."
  expect tab.is_visible("Hint, step 1 of 2") and tab.count(css(".answers")) == 0
  tab.click("Next step")
  expect tab.is_visible("Hint, step 2 of 2") and tab.count(css(".answers")) == 1
  expect hint_words(tab) == [
    "Fay's frames 9 and 10 scored 176 − 140 = 36.",
    "Fay's frame 10 has 18 pins in all.",
    "There is just one way to make 36:",
    "Frame 9 10 + 8 spare + Frame 10 18 no bonus = 36",
    "A spare earns 10 plus the next roll. Frame 10 scores just its own two or three rolls.",
    "So Fay's frame 10 is 8 then a spare then 8.",
    "Fay, frame 10, roll 1: 8",
    "frame 10, roll 2: a spare",
    "frame 10, roll 3: 8",
  ]
  tab.click("Back")
  expect hint_words(tab) == first_step
}

test "a frame that its own marks settle needs no sum" {
  tab = open_tab("/?sheet=splash-230")
  tab.click("Hint")
  expect tab.is_visible("Its own marks are enough.")
  tab.click("Show me how")
  expect tab.texts(css(".answers li b")) == ["a miss"]
  tab.click("Write it in")
  expect drawn_line(tab, 1).words().list()[8].starts_with("-9")
}

// A strike in the second box tells the first roll, and leaves eleven ways to end the frame.
test "a hint that settles one roll doesn't say that the whole frame is settled" {
  tab = open_tab("/?sheet=splash-4")
  write(tab, 1, 9, 1, "x")
  tab.click("Hint")
  tab.click("Show me how")
  expect hint_words(tab)[0] == "Nothing else can go in this box, with the marks that the frame has."
  expect tab.texts(css(".answers li b")) == ["a strike"]
  tab.click("Write it in")
  expect drawn_line(tab, 1).ends_with(" XX?=181")
}

test "a hint turns to the machine where a total was lost" {
  tab = open_tab("/?sheet=splash-1")
  for ball, key in ["9", "/", "7"] { write(tab, 0, 9, ball, key) }
  for ball, key in ["9", "/"] { write(tab, 1, 9, ball, key) }
  tab.click("Hint")
  expect tab.is_visible("Look at the machine's count for frame 10.")
  tab.click("Show me how")
  expect hint_words(tab) == [
    "The machine counted 34 pins in frame 10.",
    "Ned's frame 10 is a spare and starts with 9.",
    "Ned knocked down the rest, 34 − 17 = 17:",
    "Lou 17 + Ned ? = 34",
    "So Ned's frame 10 is 9 then a spare then 7.",
    "Ned, frame 10, roll 3: 7",
  ]
}

test "a total that can be made in two ways shows both" {
  tab = open_tab("/?sheet=splash-5")
  for _ in 0..100 {
    if tab.count(css(".hint .sum")) > 1 { break }
    tab.press("h")
  }

  expect hint_words(tab) == [
    "Ned's frames 7 and 8 scored 146 − 99 = 47.",
    "Ned's frame 7 is a strike.",
    "There are just 2 ways to make 47:",
    "Frame 7 10 + 10 + 7 strike + Frame 8 10 + 10 strike = 47",
    "Frame 7 10 + 10 + 8 strike + Frame 8 10 + 9 strike = 47",
    "A strike earns 10 plus the next two rolls.",
    "So Ned's frame 9 is 7 then a spare, or 8 then 1.",
  ]
}

// explain.tests holds each explanation against the games. This is the rest of the way to the
// player.
test "the page shows all of each step of a long hint, and writes all of its marks" {
  id = SheetId { level: :flood, number: 1 }
  dealt = deal(id)
  names = dealt.names
  (notes, deduction) = first_hint_where(
    dealt,
    next => next.steps.size >= 3
      and next.answers.size >= 3
      and next.steps.any(one => explain(one, next.start(), names).premises.size >= 2),
  )
  tab = open_with(id, notes)
  tab.click(box(0, 0, 0))
  tab.click("Hint")
  expect hint_words(tab)[1].starts_with("It takes {deduction.steps.size} steps.")
  for one in deduction.steps {
    tab.press("h")
    working = explain(one, deduction.start(), names)
    paragraphs: List<Text> = [
      working.evidence,
      working.premises.join(" "),
      working.reasoning,
      working.rules,
      "So {working.conclusions.join(" ")}",
    ]
    expect tab.texts(css(".hint p")) == paragraphs.filter(words => not words.is_empty())
    expect tab.texts(css(".hint .term b"))
      == working.sums.flat_map(terms => terms.map(term => term.figure))
    lit = match one.clue {
      :totals(bowler, span) => "data-total=\"{bowler}-{span.end - 1}\""
      :count(_, frame) => "data-count=\"{frame}\""
    }

    expect tab.count(css(".highlights [{lit}]")) == 1
  }

  expect tab.count(css(".answers li")) == deduction.answers.size
  tab.click("Write it in")
  for answer in deduction.answers {
    label = tab.attribute(box(answer.box.bowler, answer.box.frame, answer.box.ball), "aria-label")
    expect label?.ends_with(": {spoken(answer.mark)}") == true
  }
}

data SavedCount { hints: Int = 0 }
SavedCount is Json

data SavedCounts { sheets: Map<Text, SavedCount> }
SavedCounts is Json

fn hints_counted(tab: BrowserTab, name: Str) -> Int {
  stored = saved_work(tab) else return 0
  json.decode<SavedCounts>(stored).sheets.get(name)?.hints else 0
}

test "a hint counts unless it shows what its sheet's last one did, over the same ink" {
  set_time_limit(120s)
  var rng = random.new(each(1..=3))
  tab = open_tab("/?sheet=splash-1")
  var at = 0, counts = [0, 0], last_seen: List<List<Text>> = [[], []]
  for _ in 0..20 {
    tab.click(box(rng.below(2), rng.below(3), 1))
    match rng.below(6) {
      0 => tab.press("{rng.below(10)}")
      1 => tab.press("ctrl+z")
      2 => for key in ["4", "ctrl+z"] { tab.press(key) }
      3 => for key in ["p", "4", "p"] { tab.press(key) }
      else => {
        tab.click(role(:link, if at == 0 { "Next sheet" } else { "Previous sheet" }))
        at = 1 - at
      }
    }

    tab.press("h")
    while tab.is_visible("Show me how") or tab.is_visible("Next step") { tab.press("h") }
    seen = hint_words(tab) + [drawn_line(tab, 0), drawn_line(tab, 1)]
    if seen != last_seen[at] { counts[at] += 1 }
    last_seen[at] = seen
    tab.press("escape")
    expect hints_counted(tab, "splash-{at + 1}") == counts[at]
  }

  expect 4 < counts[0] + counts[1] < 20
}

test "the same sum and marks are one hint, whichever of their frames it's asked from" {
  tab = open_tab("/")
  for frame in 1..=3 {
    write(tab, 0, frame, 0, "h")
    tab.press("escape")
  }

  expect hints_counted(tab, "splash-1") == 1
}

test "the same hint counts again once the ink has changed" {
  tab = open_tab("/")
  for key in ["2", "h", "escape", "h", "1", "h"] { tab.press(key) }
  expect hints_counted(tab, "splash-1") == 2
}

// All that a hint says when it blames pencil marks.
fn blame(box_words: Str) -> List<Text> {
  ["A roll is missing.", "The pencil marks in {box_words} leave out the true one."]
}

// Lou's frame 8 is 3 then a spare.
test "a penciled 7 leaves out a spare until the 3 before it is inked" {
  tab = open_tab("/")
  pencil(tab, 0, 7, 1, "279")
  tab.click("Hint")
  expect hint_words(tab) == blame("Lou, frame 8, second roll") + [spare_advice]
  tab.click("Close the hint")
  write(tab, 0, 7, 0, "3")
  tab.click("Hint")
  expect tab.is_visible("Show me how")
  tab.click("Fill in")
  expect penciled(tab, 0, 7, 1) == "2/"
}

test "penciling both of a spare's numbers gets the advice on spares" {
  tab = open_tab("/?sheet=splash-1")
  pencil(tab, 0, 7, 0, "3")
  pencil(tab, 0, 7, 1, "7")
  tab.click("Hint")
  expect hint_words(tab) == blame("Lou, frame 8, second roll") + [spare_advice]
}

// The second roll of Ned's frame 5 is 4.
test "so does a penciled number that's just wrong, unless it can't be meant for a spare" {
  (bowler, frame, ball, keys, name, is_advised) = each(
    (1, 4, 1, "7", "Ned, frame 5, second roll", true),
    (1, 4, 1, "7/", "Ned, frame 5, second roll", false),
    (0, 0, 1, "1", "Lou, frame 1, second roll", false),
    (0, 8, 0, "12", "Lou, frame 9, first roll", false),
  )
  tab = open_tab("/?sheet=splash-1")
  pencil(tab, bowler, frame, ball, keys)
  tab.click("Hint")
  expect hint_words(tab) == if is_advised { blame(name) + [spare_advice] } else { blame(name) }
}

fn is_advised_on_spares(tab: BrowserTab) -> Bool {
  tab.press("h")
  is_advised = hint_words(tab).has(spare_advice)
  tab.press("escape")
  is_advised
}

test "any blamed pencil marks get the advice just if they have no spare, and one would in ink" {
  set_time_limit(120s)
  id = SheetId { level: :splash, number: each(1, 3, 4) }
  puzzle = deal(id).puzzle
  var rng = random.new(id.number), advised = 0
  tab = open_tab("/?sheet={id.text()}")
  for spot in puzzle.sheet.boxes() {
    truth = puzzle.answer(spot)
    if puzzle.sheet.mark(spot) is not none or truth == :unused { continue }
    var marks = all_marks.filter(
      mark => can_hold(spot, mark) and as_scored(mark, spot, puzzle.sheet) != truth
    )

    // A miss, a spare and a strike are the marks that matter most, so they come up more often.
    rng.shuffle(edit marks)
    if rng.chance(0.4) { marks.sort_by(mark => mark is :pins(1..=9)) }
    marks.truncate(1 + rng.below(2))
    keys = marks.map(mark => symbols([mark]).lower_ascii())
    var is_advised_in_ink = false
    for key in keys {
      write(tab, spot.bowler, spot.frame, spot.ball, key)
      if is_advised_on_spares(tab) { is_advised_in_ink = true }
      tab.press("ctrl+z")
    }

    pencil(tab, spot.bowler, spot.frame, spot.ball, keys.join(""))
    is_due = is_advised_in_ink and not marks.has(:spare)
    expect is_advised_on_spares(tab) == is_due
    if is_due { advised += 1 }
    tab.press("backspace")
  }

  expect advised > 0
}

// Lou's frame 9 starts with 8.
test "wrong ink is blamed first, and then pencil marks, without giving the roll away" {
  tab = open_tab("/")
  pencil(tab, 0, 8, 0, "12")
  write(tab, 1, 8, 0, "5")
  tab.click("Hint")
  expect tab.is_visible("The ink in Ned, frame 9, first roll is wrong.")
  tab.click("Rub it out")
  expect tab.count(css(".wrong, .illegal")) == 0
  tab.click("Hint")
  expect hint_words(tab) == blame("Lou, frame 9, first roll") and selected(tab) == "box-0-8-0"
  tab.click("Rub them out")
  expect tab.attribute(box(0, 8, 0), "aria-label") == "Lou, frame 9, first roll: erased"
  tab.click("Undo")
  expect penciled(tab, 0, 8, 0) == "12" and hint_words(tab) == []
  write(tab, 0, 8, 0, "8")
  tab.click("Hint")
  expect tab.is_visible("Show me how")
}

// Lou's frame 3 is a strike.
test "the first wrong pencil marks in reading order are blamed, but never where no ball was rolled" {
  tab = open_tab("/")
  pencil(tab, 0, 2, 1, "5")
  pencil(tab, 0, 8, 0, "1")
  pencil(tab, 1, 0, 1, "1")
  tab.click("Hint")
  expect hint_words(tab) == blame("Lou, frame 9, first roll")
}

test "a hint that blames pencil marks closes when they change, and counts again if they have" {
  tab = open_tab("/")
  pencil(tab, 0, 8, 0, "12")
  for key in ["h", "escape", "h"] { tab.press(key) }
  pencil(tab, 1, 8, 0, "5")
  expect hint_words(tab) == blame("Lou, frame 9, first roll")
  expect hints_counted(tab, "splash-1") == 1
  pencil(tab, 0, 8, 0, "3")
  expect hint_words(tab) == []
  tab.click("Undo")
  expect hint_words(tab) == []
  tab.click("Redo")
  tab.click("Hint")
  expect hint_words(tab) == blame("Lou, frame 9, first roll")
  expect hints_counted(tab, "splash-1") == 2
}

test "Fill in isn't counted as a hint" {
  tab = open_tab("/")
  tab.press("f")
  expect penciled(tab, 0, 0, 1) != "" and hints_counted(tab, "splash-1") == 0
}

test "one pencil mark in a second box doesn't say that a second ball was rolled" {
  tab = open_but_for_roys(8)
  pencil(tab, 1, 8, 1, each("/", "4"))
  tab.click("Hint")
  while not tab.is_visible("Write it in") { tab.press("h") }
  expect tab.texts(css(".answers li")) == ["Roy, frame 9, roll 1: a strike"]
}

const notice = "This hint relies on your pencil marks."

test "a hint skips the step that's been penciled, and says that it relies on that" {
  tab = open_but_for_roys(6)
  pencil(tab, 1, 6, 0, "67")
  tab.click("Hint")
  expect hint_words(tab)[1..] == ["Look at what Roy scored in frames 5 to 10.", notice]
  tab.click("Show me how")
  expect hint_words(tab)[..2] == ["Roy's frames 5 to 10 scored 120 − 57 = 63.", notice]
  expect tab.texts(css(".answers li b")) == ["6", "1"]
}

test "pencil marks that settle a frame need no sum, and finish nothing until they're inked" {
  tab = open_but_for_roys(6)
  pencil(tab, 1, 6, 0, "6")
  pencil(tab, 1, 6, 1, "1")
  expect tab.count(css(".finish")) == 0 and tab.count(css("#count-6.unsettled")) == 1
  tab.click("Hint")
  expect hint_words(tab)[1..] == ["It comes from your pencil marks, with no sum."]
  tab.click("Show me how")
  expect hint_words(tab) == [
    "This comes from your pencil marks. With the marks that the frame has, they leave nothing else.",
    "Roy, frame 7, roll 1: 6",
    "frame 7, roll 2: 1",
  ]
  tab.click("Write it in")
  expect tab.count(css(".finish")) == 1
}

// Ned's frame 1 is 6 then a spare, and his frame 3 is out of that spare's reach.
test "a hint that doesn't need the pencil marks reads as it did, and isn't counted again" {
  tab = open_tab("/")
  write(tab, 1, 1, 0, "h")
  tab.press("h")
  unaided = hint_words(tab)
  tab.press("escape")
  pencil(tab, 1, 0, 1, "2/")
  pencil(tab, 1, 2, 0, "4x")
  write(tab, 1, 1, 0, "f")
  for key in ["h", "h"] { tab.press(key) }
  expect hint_words(tab) == unaided and hints_counted(tab, "splash-1") == 1
}

test "a box that the frame's own marks settle isn't put down to the pencil" {
  tab = open_tab("/?sheet=splash-230")
  write(tab, 1, 8, 0, "f")
  tab.click("Hint")
  expect penciled(tab, 1, 8, 0) == "–" and tab.is_visible("Its own marks are enough.")
}

test "a hint's first step can be penciled in, as one Undo, and its last can't" {
  tab = open_but_for_roys(6)
  ink = drawn_line(tab, 1)
  tab.click("Hint")
  expect not tab.is_visible("Pencil it in")
  tab.click("Show me how")
  first_step = hint_words(tab)
  expect first_step.has("So Roy's frame 7 has 7 pins in all.")
  tab.click("Pencil it in")
  expect all_penciled(tab) == ["1-6-0 -1234567", "1-6-1 -1234567"] and drawn_line(tab, 1) == ink
  expect tab.is_visible("Hint, step 1 of 2") and hint_words(tab) == first_step
  expect not tab.is_visible("Pencil it in") and tab.is_focused("Next step")
  tab.click("Undo")
  expect all_penciled(tab) == [] and tab.is_disabled("Undo") and tab.is_visible("Pencil it in")
  tab.press("h")
  expect tab.is_visible("Write it in") and not tab.is_visible("Pencil it in")
  expect all_penciled(tab) == []
}

test "a step that's penciled in is saved, and its hint isn't counted again" {
  tab = open_but_for_roys(6)
  for label in ["Hint", "Show me how", "Pencil it in", "Close the hint", "Hint"] {
    tab.click(label)
  }

  expect hints_counted(tab, "flood-1") == 1 and not tab.is_visible(notice)
  tab.reload()
  expect all_penciled(tab) == ["1-6-0 -1234567", "1-6-1 -1234567"]
}

test "Pencil it in adds nothing to marks made since the hint opened, and never empties a box" {
  tab = open_but_for_roys(6)
  for key in ["h", "h"] { tab.press(key) }
  pencil(tab, 1, 6, 0, "369x")
  pencil(tab, 1, 6, 1, "9/")
  tab.click("Pencil it in")
  expect all_penciled(tab) == ["1-6-0 36", "1-6-1 9/"] and not tab.is_visible("Pencil it in")
}

test "a step that relies on pencil marks can be penciled in too" {
  tab = open_but_for_roys(6)
  pencil(tab, 1, 6, 0, "2345678")
  for label in ["Hint", "Show me how", "Pencil it in"] { tab.click(label) }
  expect hint_words(tab).has("So Roy's frame 7 is 4 then 5, or 5 then 3, or 6 then 1.")
  expect all_penciled(tab) == ["1-6-0 456", "1-6-1 135"] and tab.is_visible(notice)
}

fn is_open(tab: BrowserTab) -> Bool { tab.count(css(".hint")) == 1 }

// Lou's frame 1 is 7 then a miss.
fn open_hint_from_a_penciled_miss() -> BrowserTab {
  tab = open_tab("/?sheet=splash-1")
  pencil(tab, 0, 0, 1, "0")
  tab.press("h")
  expect tab.is_visible("It comes from your pencil marks, with no sum.")
  tab
}

test "a yes to Start over closes a hint that came from pencil marks, and a no doesn't" {
  tab = open_hint_from_a_penciled_miss()
  tab.click(role(:button, "Start over"))
  tab.click("Keep my work")
  expect is_open(tab)
  start_over(tab)
  expect not is_open(tab)
  tab.click("Hint")
  expect hint_words(tab)[1..] == ["Look at what Lou scored in frame 1."]
}

test "so does Undo, and Redo doesn't bring it back" {
  tab = open_hint_from_a_penciled_miss()
  tab.click("Undo")
  expect not is_open(tab)
  tab.click("Redo")
  expect not is_open(tab) and penciled(tab, 0, 0, 1) == "–"
}

test "so does penciling another roll beside the one that it came from" {
  tab = open_hint_from_a_penciled_miss()
  pencil(tab, 0, 0, 1, "1")
  expect not is_open(tab)
}

test "a hint that relies on pencil marks stays open until a box allows more than it did" {
  tab = open_but_for_roys(6)
  pencil(tab, 1, 6, 0, "67")
  for key in ["h", "h"] { tab.press(key) }
  for (ball, keys) in [(0, "7"), (1, "012"), (0, "7")] {
    pencil(tab, 1, 6, ball, keys)
    expect tab.is_visible(notice)
  }

  pencil(tab, 1, 6, 0, "5")
  expect not is_open(tab)
}

// Lou's frame 9 is blank, so Fill in gives its boxes every roll that they can hold.
test "rubbing out pencil marks that ruled nothing out doesn't close it" {
  tab = open_tab("/?sheet=splash-1")
  pencil(tab, 0, 0, 1, "0")
  write(tab, 0, 8, 0, "f")
  tab.press("h")
  tab.click("Undo")
  expect all_penciled(tab) == ["0-0-1 -"]
  expect tab.is_visible("It comes from your pencil marks, with no sum.")
}

test "a hint that doesn't rely on pencil marks outlasts more of them, but not Start over" {
  tab = open_tab("/?sheet=splash-1")
  pencil(tab, 0, 8, 0, "89")
  write(tab, 0, 0, 1, "h")
  pencil(tab, 0, 8, 0, "7")
  expect hint_words(tab)[1..] == ["Look at what Lou scored in frame 1."]
  start_over(tab)
  expect not is_open(tab)
  tab.click("Undo")
  expect not is_open(tab)
}

// Three of Lou's boxes on Splash 1, each with its true roll and all that can be penciled there.
const trial_boxes: List<(Int, Int, Text, Text)> = [
  (0, 1, "–", "–12456789/"), (8, 0, "8", "–123456789X"), (8, 1, "/", "–123456789/"),
]

// What each of them allows, going by the marks that are drawn.
fn allowed_rolls(tab: BrowserTab) -> List<Text> {
  trial_boxes.map(((frame, ball, _, all)) => {
    drawn = penciled(tab, 0, frame, ball)
    if drawn.is_empty() { all } else { drawn }
  })
}

// Changes the pencil marks in one of the ways that there are, here or in the other tab.
fn change_pencil_marks(tab: BrowserTab, other: BrowserTab, edit rng: Rng) {
  (frame, ball, _, _) = trial_boxes[rng.below(trial_boxes.size)]
  match rng.below(8) {
    0 => tab.press("ctrl+z")
    1 => tab.press("ctrl+y")
    2 => write(tab, 0, frame, ball, "f")
    3 => write(tab, 0, frame, ball, "backspace")
    4 => pencil(other, 0, frame, ball, "{rng.below(10)}")
    else => pencil(tab, 0, frame, ball, "{rng.below(10)}")
  }

  wait(1s)
}

test "however the pencil marks change, a hint closes just when it relied on one that has gone" {
  set_time_limit(120s)
  var rng = random.new(each(1..=24))
  tab = open_tab("/?sheet=splash-1")
  other = open_tab("/?sheet=splash-1")
  for (frame, ball, truth, _) in trial_boxes {
    if rng.chance(0.3) { write(tab, 0, frame, ball, "f") }
    if penciled(tab, 0, frame, ball) == "" and rng.chance(0.7) {
      pencil(tab, 0, frame, ball, hyphenated(truth))
    }
  }

  tab.press("h")
  expect tab.is_visible("Show me how")
  relies = tab.has_text(css(".hint"), "your pencil marks")
  at_first = allowed_rolls(tab)
  var should_be_open = true
  for _ in 0..6 {
    change_pencil_marks(tab, other, edit rng)
    for i, now in allowed_rolls(tab) {
      if relies and now.chars.list().any(roll => not at_first[i].contains("{roll}")) {
        should_be_open = false
      }
    }

    expect is_open(tab) == should_be_open
  }

  if not tab.is_disabled(role(:button, "Start over")) {
    start_over(tab)
    expect not is_open(tab)
  }
}
