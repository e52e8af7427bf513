// The row of shows to choose from.
import browser
import icons { Icon }
import ../session
import ../shows/late { LateNumber }
import ../shows/show { Show }
import ../shows/week { Day }

pub view Schedule() {
  <nav class="schedule" aria-label="Shows">
    for day in Day.all {
      <Choice show={:day(day)} name={day.label.first_bytes(3)}/>
    }
    <Choice show={:late(session.late_number)} name="Late"/>
    if session.show is :late(number) { <LateNumberField number={number}/> }
  </nav>
}

view Choice(show: Show, name: Str) {
  live has_aired = session.progress.has_aired(show)

  <button
    class="plain"
    class.aired={@has_aired}
    aria-label={if @has_aired { "{show.label()}, solved" } else { show.label() }}
    aria-current={session.show == show}
    on.click={session.open(show)}
  >
    {name}
    if @has_aired { <Icon name={icons.check}/> }
  </button>
}

// The number's field, if it has the focus and typing that hasn't been entered.
fn field_being_typed_in() -> HTMLInputElement? {
  field = try document.active_element?.as<HTMLInputElement>()
  if field.value == "{session.late_number}" { none } else { field }
}

pub fn is_typing_number() -> Bool { field_being_typed_in() is not none }

// Leaves the number's field if it has typing that hasn't been entered.
pub fn enter_typed_number() {
  if field_being_typed_in() is some(field) { field.blur() }
}

view LateNumberField(number: LateNumber) {
  var field: HTMLInputElement? = none

  fn show_open_number() {
    if @field is some(input) { input.value = "{session.late_number}" }
  }

  // Stet leaves the text as it was typed, and runs the field's own handler only for a show's
  // number. The browser reads "+7" or "7." as 7, so on show 7 those come with no change.
  <span
    class="late-number"
    on.change={show_open_number()}
    on.keydown.enter={if not is_typing_number() { show_open_number() }}
    on.focusout={show_open_number()}
  >
    <input
      type="number"
      min="1"
      max="9999"
      aria-label="Late show number"
      value={number}
      on.mount={@field = element}
      on.change={session.open(:late(value))}
    />
  </span>
}
