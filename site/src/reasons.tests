// Hints whose words have to keep which rolls go together, as the page shows them.
import test_tabs { BrowserTab, css, open_tab }
import ./rules/bowling { Frame, legal_frames }
import ./views/skeptic { is_true_of, rolls_of }

with test_tabs

fn after_pressing_h(sheet: Str, times: Int) -> BrowserTab {
  tab = open_tab("/?sheet={sheet}")
  for _ in 0..times { tab.press("h") }
  tab
}

// The ways to bowl a frame that fit what this part of the hint says of it.
fn allowed_by(tab: BrowserTab, part: Str, name: Str, number: Int) -> List<Frame> {
  (_, rest) = tab.texts(css(".hint .{part}"))[0].cut_text("{name}'s frame {number} ")
  (phrase, _) = (rest else panic("the hint doesn't speak of that frame")).cut('.')
  legal_frames(number - 1).filter(frame => is_true_of(phrase, rolls_of(frame, number)))
}

fn offered(tab: BrowserTab) -> List<Text> { tab.texts(css(".answers li b")) }

test "a bonus that's one roll or two is carried whole into the step that splits the frame" {
  set_time_limit(120s)
  (sheet, presses, name, number, bonus, marks) = each(
    ("flood-1", 56, "Roy", 4, 3, "3 then 3"),
    ("spill-13", 68, "Ned", 8, 6, "6 then 3"),
    ("flood-13", 38, "Roy", 10, 7, "7 then 1"),
  )
  possible = legal_frames(number - 1).filter(frame => frame.first == bonus or frame.pins() == bonus)
  tab = after_pressing_h(sheet, presses)
  expect tab.has_text(css(".hint .lead"), "{name}'s frame {number - 1} scored")
  expect allowed_by(tab, "conclusions", name, number) == possible
  tab.press("h")
  expect allowed_by(tab, "premises", name, number) == possible
  expect offered(tab).join(" then ") == marks
}

test "four ways to make a total are carried whole into the machine's count" {
  set_time_limit(120s)
  possible = legal_frames(9).filter(frame => frame.first >= 9 or frame.pins() == 8)
  tab = after_pressing_h("flood-2", 54)
  expect allowed_by(tab, "conclusions", "Lou", 10) == possible
  tab.press("h")
  expect allowed_by(tab, "premises", "Lou", 10) == possible
  expect tab.is_visible("Lou knocked down the rest, 55 − 46 = 9:")
  expect offered(tab) == ["9", "a miss"]
}
