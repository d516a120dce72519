// Opens the page with work on it, and does what a player does there.
import json
import test_tabs { BrowserTab, open_tab, role }
import ./reading { box, work_key }
import ./rules/deal { SheetId, deal }
import ./rules/notes { Notes }
import ./rules/solving { all_but }

// Opens a sheet that already has this work on it.
pub fn open_with(id: SheetId, notes: Notes) -> BrowserTab {
  tab = open_tab("/")
  work = "\{\"sheets\":\{\"{id.text()}\":\{\"notes\":{json.encode(notes)}\}\}\}"
  tab.store(:local, work_key, work)
  tab.visit("/?sheet={id.text()}")
  tab
}

// Flood 1, with every lost roll inked but for those in one of Roy's frames.
pub fn open_but_for_roys(frame: Int) -> BrowserTab {
  id = SheetId { level: :flood, number: 1 }
  open_with(id, all_but(deal(id).puzzle, 1, frame))
}

// Clicks a box, and presses a key.
pub fn write(tab: BrowserTab, bowler: Int, frame: Int, ball: Int, key: Str) {
  tab.click(box(bowler, frame, ball))
  tab.press(key)
}

// Takes up the pencil, presses each of these keys in a box, and puts it down again.
pub fn pencil(tab: BrowserTab, bowler: Int, frame: Int, ball: Int, keys: Str) {
  tab.click(box(bowler, frame, ball))
  for key in "p{keys}p".chars { tab.press("{key}") }
}

pub fn start_over(tab: BrowserTab) {
  tab.click(role(:button, "Start over"))
  tab.click("Rub it all out")
}
