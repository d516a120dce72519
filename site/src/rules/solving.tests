// Works on a dealt sheet for tests, with no page: from its answers, or by its hints.
import random { Rng }
import ./deal { Deal }
import ./hints { Deduction, find_hint }
import ./marks { Mark }
import ./notes { Note, Notes, all_marks, can_hold, in_order }
import ./puzzle { Puzzle }
import ./samples { corner }
import ./sheet { Box }

pub fn solved_notes(puzzle: Puzzle) -> Notes {
  var notes = Notes {}
  for box in puzzle.sheet.boxes() { notes.write(box, puzzle.answer(box)) }
  notes
}

// Inks every lost roll rightly, but for those of one frame.
pub fn all_but(puzzle: Puzzle, bowler: Int, frame: Int) -> Notes {
  var notes = Notes {}
  for box in puzzle.sheet.boxes() {
    is_lost = puzzle.sheet.mark(box) is none and puzzle.answer(box) != :unused
    if is_lost and (box.bowler, box.frame) != (bowler, frame) {
      notes.write(box, puzzle.answer(box))
    }
  }

  notes
}

// Inks about this share of the rolls, at random, and each rightly.
pub fn ink_rightly(edit notes: Notes, puzzle: Puzzle, share: F64, edit rng: Rng) {
  for box in puzzle.sheet.boxes() {
    answer = puzzle.answer(box)
    if rng.chance(share) and answer != :unused { notes.write(box, answer) }
  }
}

// Pencils some of the empty boxes at random, but never leaves out a true roll.
pub fn pencil_rightly(edit notes: Notes, puzzle: Puzzle, edit rng: Rng) {
  reading = (copy notes).laid_over(puzzle.sheet)
  (share_of_boxes, share_of_marks) = (rng.float(), rng.float())
  for box in reading.boxes() {
    if reading.mark(box) is not none or not rng.chance(share_of_boxes) { continue }
    var marks = List<Mark>()
    for mark in all_marks {
      if can_hold(box, mark) and rng.chance(share_of_marks) { marks.push(mark) }
    }

    // A box that would have just its true roll gets a decoy, so that there are sums left to do.
    if puzzle.answer(box) != :unused { marks.push(puzzle.answer(box)) }
    if marks.size == 1 { marks.push(:pins(rng.below(10))) }
    notes.boxes[box] = Note { pencil: in_order(marks) }
  }
}

// Expects hints alone to solve a sheet from these right notes. `look_at` gets each hint before its
// marks are written, with the notes that it came from, and may pencil in them.
pub fn solve_by_hints(
  dealt: Deal,
  take notes: Notes,
  near: Box,
  look_at: fn(Deduction, edit Notes),
) {
  while find_hint(dealt.puzzle, notes, near, dealt.id.level.most_ways) is some(hint) {
    :deduction(deduction) = hint else panic("a hint blamed marks that should be right")
    look_at(deduction, edit notes)
    deduction.write_in(edit notes)
  }

  expect dealt.puzzle.is_solved_by(notes)
}

// The first of a blank sheet's hints that's wanted, with the work that leads up to it.
pub fn first_hint_where(dealt: Deal, is_wanted: fn(Deduction) -> Bool) -> (Notes, Deduction) {
  var found: (Notes, Deduction)? = none
  solve_by_hints(dealt, Notes {}, corner, (hint, notes) => {
    if found is none and is_wanted(hint) { found = (notes, hint) }
  })

  found else panic("the sheet has no such hint")
}
