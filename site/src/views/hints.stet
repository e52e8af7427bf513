// Asking for a hint, its words, and bringing it into view.
import ../easel
import ../rules/hint { Hint, Remedy }
import ../session
import ../words
import ./layers
import ./presses { MoveButton }

// The H key moves the focus to the hint's layer, so that Space paints the hint's cell. The button
// keeps the focus, as buttons do, and the hint's own button is then a Tab or two away.
pub fn ask(moves_focus: Bool = false) {
  session.ask_for_hint()
  if moves_focus { layers.focus_sheet(easel.layer) }
  scroll_to_hint()
}

// The words come first. If the cell is then above the window, they stay at its foot as the page
// goes back for it. This waits as `layers.focus_sheet` does, since a change of focus scrolls too.
action scroll_to_hint() {
  restart if running

  if session.hint is none { return }
  await next_draw()
  Window.scroll_into_view("console-end")
  Window.scroll_into_view("marked-cell")
}

table button_label(remedy: Remedy) -> Str {
  :paint(_) => "Paint it"
  :wipe     => "Wipe it"
  :clear    => "Clear it"
}

pub view HintMessage(hint: Hint) {
  <p class="hint">
    "{words.of_cell(hint.cell)} "
    match hint.remedy {
      :paint(color) => {
        "has to be " <b class="{color.name}">{color.name}</b> "."
      }
      :wipe => "is the wrong color."
      :clear => "has its own color crossed out."
    }
  </p>
  if not hint.reasons.is_empty() {
    <ul>
      for reason in hint.reasons key reason.color {
        <li>{words.of_reason(session.game, reason)}</li>
      }
    </ul>
  }
  <MoveButton on.move={session.take_hint()}>{button_label(hint.remedy)}</MoveButton>
}
