// What the keys do.
import widgets/shortcuts { Command }
import ./coach
import ./pen
import ./play
import ./rules/marks { Mark }
import ./views/layout { Direction }

pub type Action =
  | enter(Mark)
  | move(Direction)
  | rub_out
  | toggle_pencil
  | fill_in
  | hint
  | close_hint
  | undo
  | redo

// These are the ones that the help lists.
pub const listed: List<Command<Action>> = [
  Command { id: :enter(:strike), label: "Strike", keys: "x" },
  Command { id: :enter(:spare), label: "Spare", keys: "/" },
  Command { id: :toggle_pencil, label: "Pencil or ink", keys: "p" },
  Command { id: :fill_in, label: "Fill in", keys: "f" },
  Command { id: :rub_out, label: "Rub out", keys: "backspace" },
  Command { id: :hint, label: "Hint, or more of it", keys: "h" },
  Command { id: :close_hint, label: "Close the hint", keys: "escape" },
  Command { id: :undo, label: "Undo", keys: "mod+z" },
  Command { id: :redo, label: "Redo", keys: "mod+shift+z" },
]

const digits: List<Command<Action>> = List.filled_by(10, pins => Command {
  id: Action.enter(:pins(pins)),
  label: "{pins}",
  keys: "{pins}",
})

const arrows: List<Command<Action>> = Direction.all.map(direction => Command {
  id: Action.move(direction),
  label: direction.name,
  keys: direction.name,
})

const alternatives: List<Command<Action>> = [
  Command { id: :enter(:pins(0)), label: "Miss", keys: "-" },
  Command { id: :enter(:strike), label: "Strike", keys: "shift+x" },
  Command { id: :toggle_pencil, label: "Pencil or ink", keys: "shift+p" },
  Command { id: :fill_in, label: "Fill in", keys: "shift+f" },
  Command { id: :rub_out, label: "Rub out", keys: "delete" },
  Command { id: :hint, label: "Hint, or more of it", keys: "shift+h" },
  Command { id: :redo, label: "Redo", keys: "mod+y" },
]

const commands = listed + digits + arrows + alternatives

var listener = shortcuts.Listener()

// If a held key repeated these, it would run through the hints, flicker something on and off, or
// pile up messages.
fn is_once_per_press(wanted: Action) -> Bool {
  match wanted {
    :hint | :toggle_pencil | :fill_in => true
    :enter(_) => pen.is_pencil
    :move(_) | :rub_out | :close_hint | :undo | :redo => false
  }
}

pub fn press(key: KeyEvent) {
  wanted = @listener.press(key, commands) else return
  if key.repeat and is_once_per_press(wanted) { return }
  match wanted {
    :enter(mark) => pen.enter(mark)
    :move(direction) => pen.move(direction)
    :rub_out => pen.rub_out()
    :toggle_pencil => pen.toggle_pencil()
    :fill_in => pen.fill_in()
    :hint => coach.go_on()
    :close_hint => coach.return_to_sheet()
    :undo => play.undo()
    :redo => play.redo()
  }
}
