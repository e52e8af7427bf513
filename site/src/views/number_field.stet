// The field for a late show's number. What's typed there waits until Enter is pressed or the focus
// leaves, and views/presses.stet says what other presses do meanwhile.
import browser
import ../session
import ../shows/late { LateNumber }

// This is left over once the field has gone, but can't then have the focus.
var field: HTMLInputElement? = none

// Whether the field has the focus, and typing that hasn't been entered.
pub fn is_waiting() -> Bool {
  input = @field else return false
  document.active_element?.is_same_node(input) == true and input.value != "{session.late_number}"
}

// This may open another show.
pub fn enter_if_waiting() {
  if is_waiting() and @field is some(input) { input.blur() }
}

fn show_open_number() {
  if @field is some(input) { input.value = "{session.late_number}" }
}

pub view NumberField(number: LateNumber) {
  // Stet leaves the text as it was typed, and runs the field's own handler only for a show's
  // number. The browser reads "+7" or "7." as 7, so on show 7 those come with no change.
  <span
    class="late-number"
    on.change={show_open_number()}
    on.keydown.enter={if not is_waiting() { show_open_number() }}
    on.focusout={show_open_number()}
  >
    <input
      type="number"
      min="1"
      max="9999"
      aria-label="Late show number"
      value={number}
      on.mount={@field = element}
      on.change={session.open(:late(value))}
    />
  </span>
}
