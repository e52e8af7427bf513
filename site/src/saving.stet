// Keeps the progress in the browser's storage, and knows when that has gone wrong.
import storage
import ./progress { Progress }
import ./rules/game { Game }
import ./session
import ./shows/show { Show }

const saved_key = "vanishing-forecaster"

// Earlier versions saved here. It stands in until this version has saved something.
live saved_earlier = storage.slot(saved_key, Progress())

// Only this area outlasts a browser that's killed.
live saved = storage.slot(
  saved_key,
  @saved_earlier.value,
  area: :unsent,
  shows_notice: false,
  on.outside_change: session.follow_other_tab(),
)

pub live progress = @saved.value

// A save that works includes every change that failed before it.
pub live is_unsaved = @saved.has_failed

// This lasts until it's dismissed, though the next save makes the slot readable again.
pub var has_unread_save = false

// What a crash took is put back a moment after the page opens. Nothing says when that's over, but a
// call for a file waits its turn behind it, as test/early_input.py checks.
pub fn recover() {
  _ = await Storage.get_file(saved_key)
  @has_unread_save = @saved.is_unreadable or (@saved.found is none and @saved_earlier.is_unreadable)
}

pub fn dismiss_unread_save() { @has_unread_save = false }

pub fn save_help_read() { @saved.change(progress => progress.has_read_help = true) }

pub fn save_choice(chosen: Show) { @saved.change(progress => progress.visit(chosen)) }

// Returns false, and drops the move, if another tab has changed the show since it was `seen`.
pub fn save_move(changed: Show, seen: Game, next: Game) -> Bool {
  @saved.change(progress => progress.keep(changed, seen, next))
}
