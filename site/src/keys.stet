// The shortcuts that work anywhere on the page. The keys that paint belong to views/layers.stet.
import widgets/shortcuts { Command }
import ./easel
import ./rules/stack { Color }
import ./session
import ./stroke
import ./views/hints
import ./views/presses { KeyUse }

pub type Action = brush(Color?) | pencil | fill_in | undo | redo | hint

pub const commands: List<Command<Action>> = [
  Command { id: :brush(:green), label: "Green brush", keys: "1" },
  Command { id: :brush(:blue), label: "Blue brush", keys: "2" },
  Command { id: :brush(:red), label: "Red brush", keys: "3" },
  Command { id: :brush(:yellow), label: "Yellow brush", keys: "4" },
  Command { id: :brush(none), label: "Eraser", keys: "5" },
  Command { id: :pencil, label: "Pencil", keys: "p" },
  Command { id: :fill_in, label: "Fill in", keys: "f" },
  Command { id: :undo, label: "Undo", keys: "z" },
  Command { id: :redo, label: "Redo", keys: "y" },
  Command { id: :hint, label: "Hint", keys: "h" },
]

// People try these without being told, so the help leaves them out.
const habits: List<Command<Action>> = [
  Command { id: :undo, label: "Undo", keys: "mod+z" },
  Command { id: :redo, label: "Redo", keys: "mod+shift+z" },
  Command { id: :redo, label: "Redo", keys: "mod+y" },
]

var listener = shortcuts.Listener()

table use_of(action: Action) -> KeyUse {
  :brush(_)      => :choose_brush
  :pencil        => :switch_pencil
  :fill_in       => :fill_in
  :undo or :redo => :undo_or_redo
  :hint          => :hint
}

pub fn press(event: KeyEvent) {
  heard = (commands + habits).filter(command => presses.is_key_heard(event, use_of(command.id)))

  // The listener would otherwise leave even those to a text field.
  chosen = @listener.press(KeyEvent { ..event, in_text_field: false }, heard) else return
  if not presses.key_counts(event, use_of(chosen)) { return }
  match chosen {
    :brush(color) => easel.choose_brush(color)
    :pencil => stroke.switch_pencil()
    :fill_in => session.fill_in()
    :undo => session.retrace(:undo)
    :redo => session.retrace(:redo)
    :hint => hints.ask(moves_focus: true)
  }
}
