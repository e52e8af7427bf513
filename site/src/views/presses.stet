// Decides whether a press may make a move. It has to be on the show that it went down on.
import browser
import ../session
import ../shows/show { Show }
import ./schedule

// This is none if the press went down while a number was waiting to be entered.
var pointer_show: Show? = none
var key_shows = Map<Text, Show>()

// A handler would be too late, since Stet enters a typed number before it runs one for a mouse.
task watch_presses {
  window.on_pointerdown(
    _ => @pointer_show = if schedule.is_typing_number() { none } else { session.show },
    capture: true,
  )
  window.on_keydown(key => if not key.repeat { @key_shows[key.code] = session.show }, capture: true)
}

// A finger may not have left the number's field by itself, so this enters the number.
pub fn admit_pointer() -> Bool {
  schedule.enter_typed_number()
  @pointer_show == session.show
}

pub fn admit_key(event: KeyEvent) -> Bool { @key_shows.get(event.code) == session.show }

// A button that changes the painting or its crosses. A key's click has no pointer, and a count
// of 0.
pub view MoveButton(on.move, children: view(), ...button) {
  <button ... on.click={if event.click_count == 0 or admit_pointer() { on.move() }}>
    children()
  </button>
}
