// Which dialogs are open.
import ./saving

pub var is_help_open = false
pub var is_on_air = false

pub fn open_help() { @is_help_open = true }

pub fn close_help() {
  @is_help_open = false
  saving.save_help_read()
}

// The pause lets the player see the last counts go out, and lift their finger.
pub action go_on_air_soon() {
  restart if running

  await sleep(700ms)
  go_on_air()
}

pub fn go_on_air() { @is_on_air = true }

pub fn go_off_air() {
  go_on_air_soon.stop()
  @is_on_air = false
}
