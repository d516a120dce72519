// The marks to write, and the tools to write them with.
import icons { Icon }
import ../coach
import ../pen
import ../play
import ../rules/marks { Mark }
import ../rules/notes { all_marks, can_hold }
import ./layout { Rect }
import ./shapes { Handwriting }
import ./words { spoken }

pub view Keypad() {
  <section class="keypad" class.penciling={pen.is_pencil} aria-label="Keypad">
    <div class="marks">
      for mark in all_marks key mark { <MarkKey mark={mark}/> }
    </div>
    <div class="tools">
      <button
        aria-pressed={pen.is_pencil}
        data-tip="Pencil in candidates"
        data-tip-keys="P"
        on.click={pen.toggle_pencil()}
      >
        <Icon name={icons.pencil}/>"Pencil"
      </button>
      <button
        data-tip="Pencil in all that this frame allows"
        data-tip-keys="F"
        on.click={pen.fill_in()}
      >
        "Fill in"
      </button>
      <button
        aria-label="Rub out"
        data-tip="Rub out"
        data-tip-keys="Backspace"
        disabled={pen.obstacle is not none}
        on.click={pen.rub_out()}
      >
        <Icon name={icons.eraser}/>
      </button>
      <button aria-label="Undo" data-tip="Undo" disabled={not play.can_undo} on.click={play.undo()}>
        <Icon name={icons.undo_2}/>
      </button>
      <button aria-label="Redo" data-tip="Redo" disabled={not play.can_redo} on.click={play.redo()}>
        <Icon name={icons.redo_2}/>
      </button>
      <button
        class="ask"
        disabled={play.is_solved or coach.hint is not none}
        on.click={coach.go_on()}
      >
        <Icon name={icons.lightbulb}/>"Hint"
      </button>
    </div>
  </section>
}

view MarkKey(mark: Mark) {
  live candidates = play.notes.candidates(pen.selected, play.reading)

  <button
    class="key"
    aria-pressed={if pen.is_pencil { @candidates.has(mark) }}
    aria-label="Write {spoken(mark)}"
    disabled={pen.obstacle is not none or not can_hold(pen.selected, mark)}
    on.click={pen.enter(mark)}
  >
    <svg viewBox="0 0 40 40" aria-hidden="true">
      <Handwriting
        text={mark.symbol()}
        within={Rect { x: 0.0, y: 0.0, width: 40.0, height: 40.0 }}
        size={if pen.is_pencil { 18.0 } else { 26.0 }}
      />
    </svg>
  </button>
}
