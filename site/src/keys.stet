// The shortcuts that work anywhere on the page. The keys that paint belong to views/layers.stet.
import widgets/shortcuts { Command }
import ./easel
import ./rules/stack { Color }
import ./session
import ./views/layers
import ./views/number_field
import ./views/presses
import ./views/scrolling

pub type Action = brush(Color?) | pencil | fill_in | undo | redo | hint

pub const commands: List<Command<Action>> = [
  Command { id: :brush(:green), label: "Green brush", keys: "1" },
  Command { id: :brush(:blue), label: "Blue brush", keys: "2" },
  Command { id: :brush(:red), label: "Red brush", keys: "3" },
  Command { id: :brush(:yellow), label: "Yellow brush", keys: "4" },
  Command { id: :brush(none), label: "Eraser", keys: "5" },
  Command { id: :pencil, label: "Pencil", keys: "p" },
  Command { id: :fill_in, label: "Fill in", keys: "f" },
  Command { id: :undo, label: "Undo", keys: "z" },
  Command { id: :redo, label: "Redo", keys: "y" },
  Command { id: :hint, label: "Hint", keys: "h" },
]

// People try these without being told, so the help leaves them out.
const habits: List<Command<Action>> = [
  Command { id: :undo, label: "Undo", keys: "mod+z" },
  Command { id: :redo, label: "Redo", keys: "mod+shift+z" },
  Command { id: :redo, label: "Redo", keys: "mod+y" },
]

var listener = shortcuts.Listener()

// A late show's number keeps the focus once it's entered. Undo and Redo have to work there, and the
// browser's own undo would bring back another show's number.
fn action_of(event: KeyEvent) -> Action? {
  if not event.in_text_field or number_field.is_waiting() {
    return @listener.press(event, commands + habits)
  }

  steps = (commands + habits).filter(command => command.id is :undo | :redo)
  @listener.press(KeyEvent { ..event, in_text_field: false }, steps)
}

pub fn press(event: KeyEvent) {
  chosen = action_of(event) else return
  match chosen {
    :brush(color) => easel.choose_brush(color)
    :pencil => if not event.repeat { session.switch_pencil() }
    :fill_in => if not event.repeat { session.fill_in() }
    :undo => if presses.admit_key(event) { session.undo() }
    :redo => if presses.admit_key(event) { session.redo() }
    :hint => {
      session.ask_for_hint()
      layers.focus_sheet(easel.layer)
      scrolling.reveal_hint()
    }
  }
}
