// Which sheet is open. The address names it, so that it can be shared, and Back works.
import json { Json }
import router
import storage
import widgets/toasts
import ./rules/deal { Level, SheetId }

// The sheet that was last opened at each level, with the latest at the end.
data Recent { sheets: List<SheetId> = [] }
Recent is Json

live recent = storage.slot("soggy-bowling/recent", Recent {})

live name_in_address = router.query("sheet") else ""
live asked_for = SheetId.parse(@name_in_address)

pub live id = @asked_for else @recent.value.sheets.last() else SheetId { level: :splash, number: 1 }

pub fn address_of(sheet: SheetId) -> Href { "/?sheet={sheet.text()}" }

// The sheet that a level was left at.
pub fn latest_in(level: Level) -> SheetId {
  if level == @id.level { return @id }
  @recent.value.sheets.first_where(sheet => sheet.level == level) else SheetId { level, number: 1 }
}

// A link may be opened in the background, so the message stays until it's dismissed.
fn report_bad_link() {
  message = "That link named no sheet, so {@id.title()} was opened instead."
  toasts.show(message, kind: :warning, duration: 0s)
}

task remember_sheet {
  restart on @asked_for

  opened = @id
  if @asked_for is none {
    if not @name_in_address.is_empty() { report_bad_link() }
    router.replace(address_of(opened))
  }

  @recent.change(it => {
    it.sheets.retain(sheet => sheet.level != opened.level)
    it.sheets.push(opened)
  })
}
