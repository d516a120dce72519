// The hint that's open, and how far it has been unfolded.
import ./pen
import ./play
import ./rules/deal { SheetId }
import ./rules/hints { Hint, Step, find_hint }
import ./rules/notes { Notes }
import ./rules/pencil { allows_more }
import ./rules/sheet { Box, Sheet }
import ./screen
import ./shelf

// `reading` and `notes` are as they were when it opened. At `stage` 0, it only says where to look.
data Asked { hint: Hint, reading: Sheet, notes: Notes, stage: Size = 0 }

// New ink or another sheet makes a hint out of date. Pencil marks only do if it speaks of them.
fn Asked.is_current(self, reading: Sheet, notes: Notes) -> Bool {
  if @reading != reading { return false }
  match @hint {
    :mistake(_) => true
    :omission(box, candidates) => notes.candidates(box, reading) == candidates
    :deduction(deduction) =>
      not (deduction.relies_on_pencil and allows_more(notes, @notes, reading))
  }
}

var asked: Asked? = none

// Each sheet's latest hint, which can be opened again without counting.
var last_asked = Map<SheetId, Asked>()

// A hint ends when it's closed, or when it goes out of date.
live is_out_of_date = @asked is some(open) and not open.is_current(play.reading, play.notes)

// One that's out of date is hidden at once, so that it's never drawn beside the wrong marks.
pub live hint: Hint? = if @is_out_of_date { none } else { @asked?.hint }

// It then has to be closed too, or an Undo that put the marks back would show it again.
task close_when_out_of_date {
  run while @is_out_of_date

  close()
}

pub fn close() { @asked = none }

// For when the player closes the hint itself, whose buttons may have had the focus.
pub fn return_to_sheet() {
  close()
  Window.focus(pen.id_of(pen.selected))
}

pub live stage = @asked?.stage else 0

pub live step: Step? = if @hint is some(:deduction(deduction)) {
  deduction.steps.get(@stage - 1)
} else {
  none
}

// A deduction with no steps still has one stage, which gives its answer.
pub live last_stage = if @hint is some(:deduction(deduction)) {
  max(deduction.steps.size, 1)
} else {
  0
}

// The notes as "Pencil it in" would leave them. Only the steps before the last have it.
live penciled_in: Notes = {
  var notes = copy play.notes
  if @hint is some(:deduction(deduction)) and 0 < @stage < @last_stage {
    deduction.pencil_in(edit notes, @stage - 1)
  }

  notes
}

pub live can_pencil_in = @penciled_in != play.notes

// Opens a hint, or unfolds the open one a little more, or at its end does what it says.
pub fn go_on() {
  open = @hint else return ask()
  if @stage < @last_stage { return turn_to(@stage + 1) }
  match open {
    :mistake(box) | :omission(box, _) => play.change(notes => notes.rub_out(box))
    :deduction(deduction) => play.change(notes => deduction.write_in(edit notes))
  }

  return_to_sheet()
}

pub fn pencil_in() {
  penciled = @penciled_in
  play.change(notes => { notes = copy penciled })
}

pub fn go_back() {
  if @stage > 0 { turn_to(@stage - 1) }
}

fn turn_to(next: Size) {
  if edit @asked is some(open) { open.stage = next }
  uncover_box()
}

// A hint that opens or grows may cover the selected box. A very low window has no room for both.
fn uncover_box() {
  if screen.has_room_for_a_hint() { Window.scroll_into_view(pen.id_of(pen.selected)) }
}

fn ask() {
  found =
    find_hint(play.dealt.puzzle, play.notes, pen.selected, shelf.id.level.most_ways) else return
  box = subject_of(found)
  is_repeat = @last_asked.get(shelf.id) is some(last)
    and last.reading == play.reading
    and last.hint.is_same_as(found)
  if not is_repeat { play.count_hint() }
  opened = Asked { hint: found, reading: play.reading, notes: play.notes }
  @last_asked[shelf.id] = opened
  @asked = opened
  pen.select(box)

  // On a phone the hint covers the bottom of the window.
  if screen.layout.is_tall { Window.scroll_to(pen.id_of(box)) } else { uncover_box() }
}

fn subject_of(found: Hint) -> Box {
  match found {
    :mistake(box) | :omission(box, _) => box
    :deduction(deduction) => deduction.subject
  }
}
