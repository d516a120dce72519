// The sheet that's on the table, and the player's work on it.
import json { Json }
import storage
import extra/undo { History }
import ./rules/audit { Audit }
import ./rules/deal { deal }
import ./rules/knowledge { Knowledge }
import ./rules/notes { Notes }
import ./shelf
import ./views/layout { Layout }

data Work { notes: Notes = Notes {}, hints: Size = 0 }
Work is Json

// The work on each sheet, by the sheet's name.
data Saved { sheets: Map<Text, Work> = Map() }
Saved is Json

var history = History<Notes>.new()

// An Undo after another tab's change would wipe that change out.
live saved = storage.slot("soggy-bowling/work", Saved {}, on.outside_change: @history.clear())

pub live dealt = deal(shelf.id)
pub live sheet = @dealt.puzzle.sheet

live work = @saved.value.sheets.get(shelf.id.text()) else Work {}
pub live notes = @work.notes

// The sheet with the player's ink on it.
pub live reading = @notes.laid_over(@sheet)

// What the marks say by themselves, before any sum is done.
pub live at_a_glance = Knowledge(@reading)
pub live audit = Audit.of(@at_a_glance)

pub live is_solved = @dealt.puzzle.is_solved_by(@notes)
pub live frames_left = @reading.lines.sum(line => line.cells.count(cell => cell.marks.has(none)))
pub live hints_taken = @work.hints

pub live can_undo = @history.can_undo()
pub live can_redo = @history.can_redo()

task keep_history_to_one_sheet {
  restart on shelf.id

  @history.clear()
}

fn save(notes: Notes) {
  name = shelf.id.text()
  @saved.change(it => it.sheets.get_or_insert(name, Work {}).notes = notes)
}

pub fn count_hint() {
  name = shelf.id.text()
  @saved.change(it => it.sheets.get_or_insert(name, Work {}).hints += 1)
}

pub fn change(make_change: fn(edit Notes)) {
  var changed = copy @notes
  @history.change(edit changed, make_change)
  save(changed)
}

pub fn undo() {
  var earlier = copy @notes
  if @history.undo(edit earlier) { save(earlier) }
}

pub fn redo() {
  var later = copy @notes
  if @history.redo(edit later) { save(later) }
}

var is_narrow = is_window_narrow()
pub live layout = Layout { bowlers: shelf.id.level.bowlers, is_tall: @is_narrow }

fn is_window_narrow() -> Bool { Window.matches_media("(max-width: 700px)") }

task follow_window {
  loop {
    await Window.wait_for(["resize"])
    @is_narrow = is_window_narrow()
  }
}
