// The sheet that's on the table, and the player's work on it.
import json { Json }
import storage
import extra/undo { History }
import widgets/toasts
import ./rules/audit { Audit }
import ./rules/deal { SheetId, deal }
import ./rules/knowledge { Knowledge }
import ./rules/notes { Notes }
import ./shelf

data Work { notes: Notes = Notes {}, hints: Size = 0 }
Work is Json

// The work on each sheet, by the sheet's name.
data Saved { sheets: Map<Text, Work> = Map() }
Saved is Json

live saved = storage.slot("soggy-bowling/work", Saved {})

// A tab that has already read the work goes on with that, so it has nothing to report. Either way,
// the slot keeps the old text under another key when it next saves.
task report_unreadable_work {
  run while @saved.is_unreadable and @saved.found is none

  message = "Your saved work couldn't be read, so the sheets are starting blank."
  toasts.show(message, kind: :warning, duration: 0s)
}

// This tab's changes to one sheet, and the notes that they led to.
data Trail { history: History<Notes>, notes: Notes }

var trails = Map<SheetId, Trail>()

pub live dealt = deal(shelf.id)
pub live sheet = @dealt.puzzle.sheet

live work = @saved.value.sheets.get(shelf.id.text()) else Work {}
pub live notes = @work.notes

// The sheet with the player's ink on it.
pub live reading = @notes.laid_over(@sheet)

// What the marks say by themselves, before any sum is done.
pub live at_a_glance = Knowledge(@reading)
pub live audit = Audit.of(@at_a_glance)

pub live is_solved = @dealt.puzzle.is_solved_by(@notes)
pub live frames_left = @reading.lines.sum(line => line.cells.count(cell => cell.marks.has(none)))
pub live hints_taken = @work.hints

// A trail goes stale when another tab changes its sheet, since an Undo would wipe that change out.
live is_trail_fresh = @trails.get(shelf.id)?.notes == @notes

pub live can_undo = @is_trail_fresh and @trails[shelf.id].history.can_undo()
pub live can_redo = @is_trail_fresh and @trails[shelf.id].history.can_redo()

fn save(notes: Notes) {
  name = shelf.id.text()
  @saved.change(it => it.sheets.get_or_insert(name, Work {}).notes = notes)
}

pub fn count_hint() {
  name = shelf.id.text()
  @saved.change(it => it.sheets.get_or_insert(name, Work {}).hints += 1)
}

// Takes a step along the open sheet's trail, and saves the notes that it leads to.
fn go_along(step: fn(edit Trail)) {
  if not @is_trail_fresh {
    @trails[shelf.id] = Trail { history: History<Notes>.new(), notes: @notes }
  }

  step(edit @trails[shelf.id])
  save(@trails[shelf.id].notes)
}

pub fn change(make_change: fn(edit Notes)) {
  go_along(trail => trail.history.change(edit trail.notes, make_change))
}

pub fn undo() {
  if @can_undo { go_along(trail => trail.history.undo(edit trail.notes)) }
}

pub fn redo() {
  if @can_redo { go_along(trail => trail.history.redo(edit trail.notes)) }
}
