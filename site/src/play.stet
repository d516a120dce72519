// The sheet that's on the table.
import router
import extra/undo { History }
import ./rules/deal { SheetId, deal }
import ./rules/notes { Notes }
import ./views/layout { Layout }

const first_sheet = SheetId { level: :splash, number: 1 }

pub live id = SheetId.parse(router.query("sheet") else "") else first_sheet
pub live dealt = deal(@id)
pub live sheet = @dealt.puzzle.sheet

pub var notes = Notes {}
var history = History<Notes>.new()

// The sheet with the player's ink on it.
pub live reading = @notes.laid_over(@sheet)

pub live can_undo = @history.can_undo()
pub live can_redo = @history.can_redo()

pub fn change(make_change: fn(edit Notes)) { @history.change(edit @notes, make_change) }

pub fn undo() { @history.undo(edit @notes) }

pub fn redo() { @history.redo(edit @notes) }

var is_narrow = is_window_narrow()
pub live layout = Layout { bowlers: @id.level.bowlers, is_tall: @is_narrow }

fn is_window_narrow() -> Bool { Window.matches_media("(max-width: 700px)") }

task follow_window {
  loop {
    await Window.wait_for(["resize"])
    @is_narrow = is_window_narrow()
  }
}
