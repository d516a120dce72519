import random { Rng }
import test_tabs { BrowserTab, css, open_tab, role, wait }
import ./playing { start_over, write }
import ./reading { drawn_line, penciled, saved_work, work_key }

with test_tabs

test "ink and pencil outlast a reload, and stay with their own sheet" {
  tab = open_tab("/")
  tab.press("2")
  tab.press("p")
  write(tab, 1, 1, 0, "x")
  tab.click("Next sheet")
  expect tab.address() == "/?sheet=splash-2"
  expect penciled(tab, 1, 1, 0) == "" and tab.is_disabled("Undo")
  tab.click("Previous sheet")
  tab.reload()
  expect drawn_line(tab, 0).starts_with("72") and penciled(tab, 1, 1, 0) == "X"
}

test "work that was saved earlier opens on its own sheet, and on no other" {
  tab = open_tab("/")
  ink = `[{"bowler":0,"frame":9,"ball":2},{"ink":{"pins":4},"pencil":[]}]`
  pencil = `[{"bowler":1,"frame":9,"ball":0},{"ink":null,"pencil":[{"pins":7},"strike"]}]`
  work = `{"sheets":{"splash-999999":{"notes":{"boxes":[` + "{ink},{pencil}" + `]},"hints":1}}}`
  tab.store(:local, work_key, work)
  tab.visit("/?sheet=splash-999999")
  expect drawn_line(tab, 0).ends_with(" ?84=131") and penciled(tab, 1, 9, 0) == "7X"
  expect not tab.is_disabled("Start over")
  for other in ["spill-999999", "splash-99999", "splash-999"] {
    tab.visit("/?sheet={other}")
    expect tab.is_disabled("Start over")
  }
}

test "each level, and the bare address, go back to where they were left" {
  tab = open_tab("/?sheet=spill-7")
  tab.click("Splash")
  expect tab.address() == "/?sheet=splash-1" and not tab.is_visible("Previous sheet")
  tab.click("Spill")
  expect tab.address() == "/?sheet=spill-7" and tab.is_visible("Previous sheet")
  tab.visit("/")
  expect tab.address() == "/?sheet=spill-7"
}

test "the last sheet has a link to the one before it, and none to a next" {
  tab = open_tab("/?sheet=flood-999999")
  expect not tab.is_visible("Next sheet")
  tab.click("Previous sheet")
  expect tab.texts(css(".league")) == ["STARLITE LANES ✦ FLOOD No. 999998"]
  expect tab.is_visible("Next sheet")
}

test "two tabs share their work, and neither's Undo wipes out the other's" {
  one = open_tab("/")
  other = open_tab("/")
  one.press("2")
  write(other, 0, 1, 1, "/")
  wait(1s)
  expect drawn_line(one, 0).starts_with("72=7 3/") and one.is_disabled("Undo")
  other.click("Flood")
  wait(1s)
  expect one.count(css(".name")) == 2
}

test "Undo doesn't wipe out what another tab wrote while this one was at another sheet" {
  one = open_tab("/?sheet=splash-1")
  other = open_tab("/?sheet=splash-1")
  one.press("2")
  one.click("Next sheet")
  write(other, 0, 1, 1, "/")
  wait(1s)
  one.back()
  one.press("ctrl+z")
  expect drawn_line(one, 0).starts_with("72=7 3/") and one.is_disabled("Undo")
  for key in ["1", "ctrl+z", "ctrl+z"] { one.press(key) }
  expect drawn_line(one, 0).starts_with("72=7 3/")
}

test "starting over can be undone" {
  tab = open_tab("/")
  expect tab.is_disabled("Start over")
  tab.press("2")
  start_over(tab)
  expect drawn_line(tab, 0).starts_with("7?")
  tab.click("Undo")
  expect drawn_line(tab, 0).starts_with("72")
}

test "starting over can still be undone after a look at the next sheet" {
  tab = open_tab("/")
  tab.press("2")
  start_over(tab)
  for label in ["Next sheet", "Previous sheet"] { tab.click(label) }
  tab.press("ctrl+z")
  expect drawn_line(tab, 0).starts_with("72")
}

test "starting over can still be undone after another tab has played another sheet" {
  tab = open_tab("/?sheet=splash-1")
  other = open_tab("/?sheet=splash-2")
  tab.press("2")
  start_over(tab)
  other.press("h")
  wait(1s)
  tab.press("ctrl+z")
  expect drawn_line(tab, 0).starts_with("72")
}

// Does something at random to the open sheet, which may change nothing.
fn fiddle(tab: BrowserTab, edit rng: Rng) {
  match rng.below(6) {
    0 => if not tab.is_disabled(role(:button, "Start over")) { start_over(tab) }
    1 => for _ in 0..3 { tab.press("h") }
    2 => tab.press("backspace")
    else => write(tab, 0, rng.below(10), 1, "{rng.below(10)}")
  }
}

fn both_lines(tab: BrowserTab) -> Text { "{drawn_line(tab, 0)}, {drawn_line(tab, 1)}" }

test "Undo and Redo go through all of a sheet's work, whatever is done to other sheets between" {
  set_time_limit(120s)
  var rng = random.new(each(1..=3))
  tab = open_tab("/?sheet=splash-1")
  other = open_tab("/?sheet=splash-2")
  var versions: List<Text> = [both_lines(tab)]
  for _ in 0..10 {
    fiddle(tab, edit rng)
    if both_lines(tab) != versions.last() { versions.push(both_lines(tab)) }
    wander(tab, other, edit rng)
  }

  expect versions.size > 3
  for version in reverse versions[..versions.size - 1] {
    tab.press("ctrl+z")
    expect both_lines(tab) == version
    wander(tab, other, edit rng)
  }

  expect tab.is_disabled("Undo")
  for version in versions[1..] {
    tab.press("ctrl+y")
    expect both_lines(tab) == version
    wander(tab, other, edit rng)
  }
}

test "Undo goes back 1,000 steps, and no further" {
  set_time_limit(180s)
  tab = open_tab("/?sheet=splash-1")
  write(tab, 0, 0, 1, "2")
  for _ in 0..500 {
    for key in ["0", "1"] { tab.press(key) }
  }

  for _ in 0..999 { tab.press("ctrl+z") }
  expect drawn_line(tab, 0).starts_with("7-=7 ") and not tab.is_disabled("Undo")
  tab.press("ctrl+z")
  expect drawn_line(tab, 0).starts_with("72=7 ") and tab.is_disabled("Undo")
}

// Works on the next sheet, in one tab or the other, and comes back.
fn wander(tab: BrowserTab, other: BrowserTab, edit rng: Rng) {
  if rng.chance(0.5) {
    fiddle(other, edit rng)
    wait(1s)
  } else {
    tab.click(role(:link, "Next sheet"))
    if rng.chance(0.5) { fiddle(tab, edit rng) } else { tab.press("ctrl+z") }
    tab.back()
  }
}

test "the copied link names the sheet" {
  tab = open_tab("/?sheet=spill-7")
  tab.click("Copy a link to this sheet")
  expect tab.copied()?.ends_with("/?sheet=spill-7") == true
}

test "damaged saves don't stop the page" {
  tab = open_tab("/")
  tab.store(:local, work_key, "[oops")
  tab.store(:local, "soggy-bowling/recent", `{"sheets":[{"level":"soup","number":0}]}`)
  tab.visit("/")
  tab.press("2")
  expect drawn_line(tab, 0).starts_with("72")
}

fn messages(tab: BrowserTab) -> List<Text> {
  tab.texts(css(".toast")).map(words => words.replace(" ×", ""))
}

const unreadable = "Your saved work couldn't be read, so the sheets are starting blank."

// Inks a miss in Lou's frame 1, and gives the text that's saved.
fn save_a_miss(tab: BrowserTab) -> Text {
  write(tab, 0, 0, 1, "0")
  saved_work(tab) else panic("nothing was saved")
}

test "saved work that can't be read gets a message, which stays until it's closed" {
  tab = open_tab("/?sheet=splash-1")
  expect messages(tab) == []
  saved = save_a_miss(tab)
  cut_short = saved[..saved.size - 3]
  tab.store(:local, work_key, cut_short, is_heard: false)
  tab.reload()
  expect drawn_line(tab, 0).starts_with("7?") and messages(tab) == [unreadable]
  wait(15s)
  expect messages(tab) == [unreadable]
  tab.click("Dismiss")
  _ = save_a_miss(tab)
  expect messages(tab) == []
  tab.reload()
  expect drawn_line(tab, 0).starts_with("7-") and messages(tab) == []
  expect tab.stored(:local, "{work_key}.unread") == cut_short
}

// The text as it is, cut short at each place, without each brace, and with values of a wrong kind.
fn versions_of(saved: Str) -> List<Text> {
  var versions = List.filled_by(saved.size + 1, size => "{saved[..size]}")
  for at, byte in saved.bytes {
    if byte is '{' | '}' { versions.push("{saved[..at]}{saved[at + 1..]}") }
  }

  versions + ["null", "[]", saved.replace(`"frame":0`, `"frame":10`), saved.replace("pins", "pans")]
}

test "whatever is cut from the saved work, either it's on the sheet or a message says it isn't" {
  set_time_limit(120s)
  (is_found_on_opening, share) = (each(true, false), each(0..3))
  tab = open_tab("/?sheet=splash-1")
  saved = save_a_miss(tab)
  for i, version in versions_of(saved) {
    if i % 3 != share { continue }
    tab.store(:local, work_key, version, is_heard: not is_found_on_opening)
    if is_found_on_opening { tab.reload() } else { wait(1s) }

    // A page that's already open keeps the work that it has read.
    is_on_sheet = tab.count(css(".ink")) == 1
    expect is_on_sheet == (version == saved or not is_found_on_opening)
    expect messages(tab) == if is_on_sheet { [] } else { [unreadable] }
    if not is_on_sheet { tab.click("Dismiss") }
    tab.store(:local, work_key, saved)
  }
}

test "an open page saves its work again over damaged text, with no message" {
  tab = open_tab("/?sheet=splash-1")
  write(tab, 0, 0, 1, "0")
  tab.store(:local, work_key, "[oops")
  wait(1s)
  expect messages(tab) == []
  write(tab, 1, 0, 1, "/")
  expect messages(tab) == []
  tab.reload()
  expect drawn_line(tab, 0).starts_with("7-=7 ") and drawn_line(tab, 1).starts_with("6/=20 ")
  expect messages(tab) == []
}

test "the message outlasts new work, other messages and other sheets, and comes just once" {
  tab = open_tab("/?sheet=splash-1")
  tab.store(:local, work_key, "[oops", is_heard: false)
  tab.reload()
  for label in ["Next sheet", "Previous sheet"] { tab.click(label) }
  _ = save_a_miss(tab)
  for _ in 0..4 { write(tab, 0, 0, 0, "1") }
  tab.press("escape")
  wait(1m)
  expect messages(tab) == [unreadable]
}

test "a level's name with capitals opens its sheet, with its work" {
  tab = open_tab("/?sheet=spill-12")
  tab.press("1")
  work = drawn_line(tab, 0)
  tab.visit("/?sheet=splash-3")
  tab.visit(each("/?sheet=Spill-12", "/?sheet=SPILL-12"))
  expect tab.texts(css(".league")) == ["STARLITE LANES ✦ SPILL No. 12"] and messages(tab) == []
  expect drawn_line(tab, 0) == work and not tab.is_disabled("Start over")
}

test "an address that names no sheet says so, once" {
  tab = open_tab("/?sheet=splash-3")
  tab.visit(each("/?sheet=flod-3", "/?sheet=spill-0", "/?sheet=spill-1000000"))
  expect tab.address() == "/?sheet=splash-3"
  expect messages(tab) == ["That link named no sheet, so Splash 3 was opened instead."]
  tab.reload()
  expect messages(tab) == []
}

test "an address with no sheet, or an empty one, gets no message" {
  tab = open_tab("/?sheet=splash-3")
  tab.visit(each("/", "/?sheet=", "/?sheet", "/?from=a-friend"))
  expect tab.address() == "/?sheet=splash-3" and messages(tab) == []
}

test "a link with a stray character anywhere in it says which sheet is open instead" {
  set_time_limit(120s)
  stray = each("x", "-", ".", "%20", "%", "%C3%A9")
  name = "spill-12"
  tab = open_tab("/?sheet=flood-7")
  for at in 0..=name.size {
    tab.visit("/?sheet={name[..at]}{stray}{name[at..]}")
    expect messages(tab) == ["That link named no sheet, so Flood 7 was opened instead."]
    expect tab.texts(css(".league")) == ["STARLITE LANES ✦ FLOOD No. 7"]
  }
}

test "the message waits for a tab that was opened in the background" {
  tab = open_tab("/?sheet=flod-3")
  tab.hide()
  wait(1m)
  tab.show()
  expect messages(tab) == ["That link named no sheet, so Splash 1 was opened instead."]
  tab.click("Dismiss")
  expect messages(tab) == []
}
