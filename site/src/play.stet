// The sheet that's on the table.
import router
import ./rules/deal { SheetId, deal }
import ./views/layout { Layout }

const first_sheet = SheetId { level: :splash, number: 1 }

pub live id = SheetId.parse(router.query("sheet") else "") else first_sheet
pub live dealt = deal(@id)
pub live sheet = @dealt.puzzle.sheet

var is_narrow = is_window_narrow()
pub live layout = Layout { bowlers: @id.level.bowlers, is_tall: @is_narrow }

fn is_window_narrow() -> Bool { Window.matches_media("(max-width: 700px)") }

task follow_window {
  loop {
    await Window.wait_for(["resize"])
    @is_narrow = is_window_narrow()
  }
}
