// Lets a press make a move only on what the player could see as it went down.
import browser
import ../session
import ../shows/show { Show }
import ./number_field

const double_press_ms = 500.0
const double_press_pixels = 30.0

data ButtonPress { time: F64, x: F64, y: F64 }

// This is none if the press went down while a number was waiting to be entered.
var pointer_show: Show? = none
var key_shows = Map<Text, Show>()
var button_press: ButtonPress? = none

// Stet enters a typed number before it runs a mouse's handler, so these listen from the page's
// start, ahead of Stet. They also hear the buttons of its notices, which are outside the views.
task watch_presses {
  window.on_pointerdown(press => note_pointer_down(press), capture: true)
  window.on_click(click => if click.detail > 0 { note_if_on_button(click) }, capture: true)
  window.on_keydown(key => if not key.repeat { @key_shows[key.code] = session.show }, capture: true)
}

// A button that's disabled, or goes as a number is entered, gets this and no click.
fn note_pointer_down(press: MouseEvent) {
  @pointer_show = if number_field.is_waiting() { none } else { session.show }
  note_if_on_button(press)
}

// A press beside a dialog closes it, and counts as one on the dialog.
fn note_if_on_button(press: MouseEvent) {
  if press.target?.as<Element>()?.closest("button, dialog") is none { return }
  @button_press = ButtonPress {
    time: window.performance.now(),
    x: press.client_x,
    y: press.client_y,
  }
}

// The first half of a double click can bring a layer under the second.
fn repeats_button_press(press: PointerEvent) -> Bool {
  first = @button_press else return false
  press.time_stamp - first.time < double_press_ms
    and (press.client_x - first.x).abs() < double_press_pixels
    and (press.client_y - first.y).abs() < double_press_pixels
}

// A press that enters a number makes no move, since it may open a show that the player hasn't seen.
// A finger may not have left the number's field by itself.
fn enter_number_or(make_move: fn()) {
  number_field.enter_if_waiting()
  if @pointer_show == session.show { make_move() }
}

pub fn press_layer(press: PointerEvent, make_move: fn()) {
  enter_number_or(() => if not repeats_button_press(press) { make_move() })
}

pub fn admit_key(event: KeyEvent) -> Bool { @key_shows.get(event.code) == session.show }

// A button that changes the painting or its crosses. A key's click has no pointer, and a count
// of 0.
pub view MoveButton(on.move, children: view(), ...button) {
  <button ... on.click={if event.click_count == 0 { on.move() } else { enter_number_or(() => on.move()) }}>
    children()
  </button>
}
