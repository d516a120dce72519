// What the tests of hints read from the page, and the words that several of them expect.
import json { Json }
import test_tabs { BrowserTab, css }
import ../reading { saved_work }

pub fn hint_words(tab: BrowserTab) -> List<Text> { tab.texts(css(".hint p, .hint .sum, .hint li")) }

pub fn is_open(tab: BrowserTab) -> Bool { tab.count(css(".hint")) == 1 }

pub const notice = "This hint relies on your pencil marks."

// All that a hint says when it blames pencil marks.
pub fn blame(box_words: Str) -> List<Text> {
  ["A roll is missing.", "The pencil marks in {box_words} leave out the true one."]
}

data SavedCount { hints: Int = 0 }
SavedCount is Json

data SavedCounts { sheets: Map<Text, SavedCount> }
SavedCounts is Json

pub fn hints_counted(tab: BrowserTab, name: Str) -> Int {
  stored = saved_work(tab) else return 0
  json.decode<SavedCounts>(stored).sheets.get(name)?.hints else 0
}
