// Decides whether a press of a key, a mouse or a finger counts. A press may act only on what the
// player could see as it went down.
import browser
import widgets/dialog
import ../session
import ../shows/show { Show }
import ./number_field

// How long a held key goes on counting. `in_its_show` is until another show opens.
type Hold = once | in_its_show | always

// What a key can be pressed for. The arrows make no move and aren't asked about, and Stet itself
// has a held Enter or Space press a button once.
pub table KeyUse | hold: Hold   | works_in_number_field: Bool {
  // These make no move.
  choose_brush   | :always      | false
  hint           | :always      | false
  // This goes on painting as the cursor moves.
  paint          | :in_its_show | false
  // This goes on along the steps. The number's field keeps the focus once it's entered, and its own
  // undo would bring back another show's number.
  undo_or_redo   | :in_its_show | true
  // Each repeat of these two would take back the last.
  cross_out      | :once        | false
  switch_pencil  | :once        | false
  // One press fills in all that there is.
  fill_in        | :once        | false
}

const double_press_ms = 500.0
const double_press_pixels = 30.0

data ButtonPress { time: F64, x: F64, y: F64 }

// The shows that the pointer and each key went down on. The pointer has none if a number was
// waiting to be entered.
var pointer_show: Show? = none
var key_shows = Map<Text, Show>()
var button_press: ButtonPress? = none

// Stet enters a typed number before it runs a mouse's handler, so these listen from the page's
// start, ahead of Stet. They also hear the buttons of its notices, which are outside the views.
task watch_presses {
  window.on_pointerdown(press => note_pointer_down(press), capture: true)
  window.on_click(click => if click.detail > 0 { note_if_on_button(click) }, capture: true)
  window.on_keydown(key => if not key.repeat { @key_shows[key.code] = session.show }, capture: true)
}

// A key that isn't heard is left to the browser, as all are while a number waits to be entered.
pub fn is_key_heard(key: KeyEvent, use: KeyUse) -> Bool {
  not key.in_text_field or (use.works_in_number_field and not number_field.is_waiting())
}

pub fn key_counts(key: KeyEvent, use: KeyUse) -> Bool {
  match use.hold {
    :once => not key.repeat
    :in_its_show => @key_shows.get(key.code) == session.show
    :always => true
  }
}

// A button that's disabled, or goes as a number is entered, gets this and no click.
fn note_pointer_down(press: MouseEvent) {
  @pointer_show = if number_field.is_waiting() { none } else { session.show }
  note_if_on_button(press)
}

// A press beside a dialog closes it, and counts as one on the dialog.
fn note_if_on_button(press: MouseEvent) {
  if press.target?.as<Element>()?.closest("button, dialog") is none { return }
  @button_press = ButtonPress {
    time: window.performance.now(),
    x: press.client_x,
    y: press.client_y,
  }
}

// The first half of a double click can bring a layer under the second.
fn repeats_button_press(press: PointerEvent) -> Bool {
  first = @button_press else return false
  press.time_stamp - first.time < double_press_ms
    and (press.client_x - first.x).abs() < double_press_pixels
    and (press.client_y - first.y).abs() < double_press_pixels
}

// A press that enters a number makes no move, since it may open a show that the player hasn't seen.
// A finger may not have left the number's field by itself.
fn enter_number_or(make_move: fn()) {
  number_field.enter_if_waiting()
  if @pointer_show == session.show { make_move() }
}

pub fn press_layer(press: PointerEvent, make_move: fn()) {
  enter_number_or(() => if not repeats_button_press(press) { make_move() })
}

// A button that changes the painting or its crosses. A key's click has no pointer, and a count
// of 0.
pub view MoveButton(on.move, children: view(), ...button) {
  <button
    ...
    on.click={if event.click_count == 0 { on.move() } else { enter_number_or(() => on.move()) }}
  >
    children()
  </button>
}

// A dialog that can open while a key is down, as the one that won the game may be. That key does
// nothing here, whether it repeats or is let go.
pub view SuddenDialog(on.close, children: view(), ...dialog) {
  var keys_pressed_here = Set<Text>()

  fn ignore_if_held_over(key: KeyEvent) {
    if not @keys_pressed_here.has(key.code) { key.prevent_default() }
  }

  fn press_key(key: KeyEvent) {
    if not key.repeat { @keys_pressed_here.add(key.code) }
    ignore_if_held_over(key)
  }

  <dialog.Dialog
    ...
    on.close={on.close()}
    on.keydown={press_key(event)}
    on.keyup={ignore_if_held_over(event)}
  >
    children()
  </dialog.Dialog>
}
