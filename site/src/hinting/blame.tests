// Hints that point out wrong ink or pencil marks, and their advice on spares.
import random
import test_tabs { BrowserTab, css, open_tab }
import ../playing { pencil, write }
import ../reading { box, drawn_line, penciled, selected }
import ../rules/deal { SheetId, deal }
import ../rules/notes { all_marks, as_scored, can_hold }
import ../rules/samples { symbols }
import ./helpers { blame, hint_words }

with test_tabs

test "wrong ink is pointed out before anything is deduced from it" {
  tab = open_tab("/")
  write(tab, 0, 7, 0, "5")
  tab.click(box(1, 0, 1))
  tab.press("h")
  expect tab.is_visible("The ink in Lou, frame 8, first roll is wrong.")
    and selected(tab) == "box-0-7-0"
  tab.click("Rub it out")
  expect drawn_line(tab, 0).contains("??=114")
}

test "it's the wrong ink that's rubbed out, wherever the player has moved since" {
  tab = open_tab("/")
  write(tab, 1, 0, 1, "/")
  write(tab, 0, 7, 0, "5")
  tab.click("Hint")
  tab.click(box(1, 0, 1))
  tab.click("Rub it out")
  expect drawn_line(tab, 0).contains("??=114") and drawn_line(tab, 1).starts_with("6/=20")
}

// Lou's frame 9 starts with 8.
test "wrong ink is blamed first, and then pencil marks, without giving the roll away" {
  tab = open_tab("/")
  pencil(tab, 0, 8, 0, "12")
  write(tab, 1, 8, 0, "5")
  tab.click("Hint")
  expect tab.is_visible("The ink in Ned, frame 9, first roll is wrong.")
  tab.click("Rub it out")
  expect tab.count(css(".wrong, .illegal")) == 0
  tab.click("Hint")
  expect hint_words(tab) == blame("Lou, frame 9, first roll") and selected(tab) == "box-0-8-0"
  tab.click("Rub them out")
  expect tab.attribute(box(0, 8, 0), "aria-label") == "Lou, frame 9, first roll: erased"
  tab.click("Undo")
  expect penciled(tab, 0, 8, 0) == "12" and hint_words(tab) == []
  write(tab, 0, 8, 0, "8")
  tab.click("Hint")
  expect tab.is_visible("Show me how")
}

// Lou's frame 3 is a strike.
test "the first wrong pencil marks in reading order are blamed, but never where no ball was rolled" {
  tab = open_tab("/")
  pencil(tab, 0, 2, 1, "5")
  pencil(tab, 0, 8, 0, "1")
  pencil(tab, 1, 0, 1, "1")
  tab.click("Hint")
  expect hint_words(tab) == blame("Lou, frame 9, first roll")
}

const spare_advice =
  "A number there says that the ball left pins standing. If it cleared them, write a spare."

// Lou's frame 8 is 3 then 7.
test "a hint that blames the true number of pins says that it may need to be a spare" {
  tab = open_tab("/")
  write(tab, 0, 7, 1, "7")
  tab.press("h")
  expect hint_words(tab)
    == ["Something went astray.", "The ink in Lou, frame 8, second roll is wrong.", spare_advice]
  tab.press("/")
  expect hint_words(tab) == [] and tab.count(css(".wrong")) == 0
}

// Were it given only for true numbers, the advice would give the frame away.
test "the advice on spares comes with any number that might be one, and with no other ink" {
  set_time_limit(120s)
  id = SheetId { level: :splash, number: each(1, 3, 4) }
  puzzle = deal(id).puzzle
  tab = open_tab("/?sheet={id.text()}")
  for spot in puzzle.sheet.boxes() {
    if puzzle.sheet.mark(spot) is not none { continue }
    frame = puzzle.team[spot.bowler].frames[spot.frame]
    pins = [frame.first, frame.second, frame.third][spot.ball]

    // A spare gets its true number of pins, and any other roll a wrong one.
    number = if puzzle.answer(spot) == :spare and pins < 10 { pins } else { (pins + 1) % 10 }
    write(tab, spot.bowler, spot.frame, spot.ball, "{number}")
    tab.press("h")
    dry = puzzle.sheet.lines[spot.bowler].cells[spot.frame].marks
    might_be_spare = number > 0 and match spot.ball {
      0 => false
      1 => dry[0] is none
      else => dry[1] is none and dry[0] is not some(:pins(_))
    }

    expect hint_words(tab).has(spare_advice) == might_be_spare
    tab.click("Undo")
  }
}

// Lou's frame 8 is 3 then a spare.
test "a penciled 7 leaves out a spare until the 3 before it is inked" {
  tab = open_tab("/")
  pencil(tab, 0, 7, 1, "279")
  tab.click("Hint")
  expect hint_words(tab) == blame("Lou, frame 8, second roll") + [spare_advice]
  tab.click("Close the hint")
  write(tab, 0, 7, 0, "3")
  tab.click("Hint")
  expect tab.is_visible("Show me how")
  tab.click("Fill in")
  expect penciled(tab, 0, 7, 1) == "2/"
}

test "penciling both of a spare's numbers gets the advice on spares" {
  tab = open_tab("/?sheet=splash-1")
  pencil(tab, 0, 7, 0, "3")
  pencil(tab, 0, 7, 1, "7")
  tab.click("Hint")
  expect hint_words(tab) == blame("Lou, frame 8, second roll") + [spare_advice]
}

// The second roll of Ned's frame 5 is 4.
test "a wrong penciled number gets the advice on spares, unless it can't be meant for one" {
  (bowler, frame, ball, keys, name, is_advised) = each(
    (1, 4, 1, "7", "Ned, frame 5, second roll", true),
    (1, 4, 1, "7/", "Ned, frame 5, second roll", false),
    (0, 0, 1, "1", "Lou, frame 1, second roll", false),
    (0, 8, 0, "12", "Lou, frame 9, first roll", false),
  )
  tab = open_tab("/?sheet=splash-1")
  pencil(tab, bowler, frame, ball, keys)
  tab.click("Hint")
  expect hint_words(tab) == if is_advised { blame(name) + [spare_advice] } else { blame(name) }
}

fn is_advised_on_spares(tab: BrowserTab) -> Bool {
  tab.press("h")
  is_advised = hint_words(tab).has(spare_advice)
  tab.press("escape")
  is_advised
}

test "any blamed pencil marks get the advice just if they have no spare, and one would in ink" {
  set_time_limit(120s)
  id = SheetId { level: :splash, number: each(1, 3, 4) }
  puzzle = deal(id).puzzle
  var rng = random.new(id.number), advised = 0
  tab = open_tab("/?sheet={id.text()}")
  for spot in puzzle.sheet.boxes() {
    truth = puzzle.answer(spot)
    if puzzle.sheet.mark(spot) is not none or truth == :unused { continue }
    var marks = all_marks.filter(
      mark => can_hold(spot, mark) and as_scored(mark, spot, puzzle.sheet) != truth
    )

    // A miss, a spare and a strike are the marks that matter most, so they come up more often.
    rng.shuffle(edit marks)
    if rng.chance(0.4) { marks.sort_by(mark => mark is :pins(1..=9)) }
    marks.truncate(1 + rng.below(2))
    keys = marks.map(mark => symbols([mark]).lower_ascii())
    var is_advised_in_ink = false
    for key in keys {
      write(tab, spot.bowler, spot.frame, spot.ball, key)
      if is_advised_on_spares(tab) { is_advised_in_ink = true }
      tab.press("ctrl+z")
    }

    pencil(tab, spot.bowler, spot.frame, spot.ball, keys.join(""))
    is_due = is_advised_in_ink and not marks.has(:spare)
    expect is_advised_on_spares(tab) == is_due
    if is_due { advised += 1 }
    tab.press("backspace")
  }

  expect advised > 0
}
