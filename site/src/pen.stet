// Which box the player is at, and what they write there.
import widgets/toasts
import ./play
import ./rules/marks { Mark }
import ./rules/notes { can_hold }
import ./rules/sheet { Box }
import ./rules/trimming
import ./screen
import ./shelf
import ./views/layout { Direction }

var chosen: Box? = none
pub var is_pencil = false

live first_erased = play.sheet.boxes().first_where(box => play.sheet.mark(box) is none)
  else panic("most of a sheet is erased")

// For a moment after a smaller sheet is opened, the chosen box may be off it.
pub live selected = if @chosen is some(box) and box.bowler < shelf.id.level.bowlers {
  box
} else {
  @first_erased
}

task start_each_sheet_afresh {
  restart on shelf.id

  @chosen = none
}

pub fn id_of(box: Box) -> HtmlName { "box-{box.bowler}-{box.frame}-{box.ball}" }

pub fn select(box: Box) { @chosen = box }

pub fn move(direction: Direction) {
  next = screen.layout.neighbor(@selected, direction, play.sheet.boxes()) else @selected
  select(next)
  Window.focus(id_of(next))
}

pub fn toggle_pencil() { @is_pencil = not @is_pencil }

// Why nothing can be written in the selected box, if that's so.
pub live obstacle: Text? = if play.sheet.mark(@selected) is not none {
  "That box stayed dry, so it's already right."
} else if play.reading.mark(@selected) == Mark.unused {
  "That frame is over, so no ball goes in this box."
} else {
  none
}

pub fn enter(mark: Mark) {
  box = @selected
  if @obstacle is some(reason) { return toasts.show(reason) }
  if not can_hold(box, mark) {
    return toasts.show(
      if mark == :spare {
        "A frame can't start with a spare."
      } else {
        "A strike goes in the frame's first box."
      }
    )
  }

  // A number is kept as it's typed. Whether it makes a spare depends on a roll that may yet change.
  if @is_pencil {
    play.change(notes => notes.toggle_pencil(box, mark, play.reading))
  } else {
    play.change(notes => notes.write(box, mark))
  }
}

pub fn fill_in() {
  var filled = copy play.notes
  match trimming.fill_in(edit filled, @selected.place(), play.reading) {
    :filled => play.change(notes => { notes = copy filled })
    :cannot_be_bowled =>
      toasts.show("That frame can't be bowled as it's written, so nothing was filled in.")
    :pencil_does_not_fit =>
      toasts.show("That frame's pencil marks don't fit, so nothing was filled in.")
  }
}

pub fn rub_out() {
  box = @selected
  if @obstacle is some(reason) { return toasts.show(reason) }
  play.change(notes => notes.rub_out(box))
}
