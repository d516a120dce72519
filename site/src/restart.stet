// Start over, which asks first, and then rubs out the open sheet's work and closes its hint.
import widgets/dialog
import widgets/toasts
import ./coach
import ./play
import ./rules/notes { Notes }
import ./shelf

pub action ask_to_start_over() {
  skip if running

  is_sure = await dialog.confirm(
    "Start {shelf.id.title()} over?",
    detail: "Its ink and pencil marks will be rubbed out.",
    accept: "Rub it all out",
    decline: "Keep my work",
    is_destructive: true,
  )
  if is_sure { start_over() }
}

// This is public only for the claim in app.stet, that it never runs without a yes.
pub fn start_over() {
  play.change(notes => notes = Notes {})
  coach.close()
  toasts.show("The sheet is soggy again. Undo brings your work back.")
}
