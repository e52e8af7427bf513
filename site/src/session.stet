// The show that's open, and the moves that change its game.
import ./dialogs
import ./easel
import ./history { Direction }
import ./progress { Progress }
import ./rules/game { Game }
import ./rules/hint { Hint }
import ./saving
import ./shows/show { Show }
import ./stroke

// Until this is true the save may be stale, and saving it would lose the newer one for good.
pub var is_ready = false

pub var show = Show.day(:monday)
pub live late_number = if @show is :late(number) { number } else { saving.progress.late_number }
pub live broadcast = @show.broadcast()
pub var game = Game(@show.puzzle())
pub live is_solved = @game.is_solved()
pub live size = @game.puzzle.size()
pub live can_fill_in = @game.can_fill_in()

// The hint that's on the screen.
pub var hint: Hint? = none

task resume {
  await saving.recover()
  if not saving.progress.has_read_help { dialogs.open_help() }
  @show = saving.progress.show
  load(saving.progress.game(@show))
  @is_ready = true
}

pub fn open(chosen: Show) {
  // Choosing a show records no move, so it changes no painting, cross or tick.
  claim never uses Progress.keep

  if chosen == @show { return }
  saving.save_choice(chosen)
  history.put_away(@show, @game)
  @show = chosen
  easel.clear()
  load(saving.progress.game(chosen))
  history.take_out(chosen, @game)
}

// If another tab has painted this show, Undo here would wipe out its work.
pub fn follow_other_tab() {
  theirs = saving.progress.game(@show)
  if theirs != @game { load(theirs) }
}

fn load(loaded: Game) {
  @game = loaded
  stroke.end()
  @hint = none
  history.forget_open_show()
  dialogs.go_off_air()
}

pub fn ask_for_hint() {
  found = hint.find(@game) else return
  @hint = found
  easel.go_to(found.cell)
}

pub fn take_hint() {
  taken = @hint else return
  take_step(taken.applied_to(@game))
}

pub fn fill_in() {
  if not @can_fill_in { return }
  var filled = copy @game
  filled.fill_in()
  take_step(filled)
}

pub fn start_over() { take_step(Game(@game.puzzle)) }

pub fn retrace(direction: Direction) {
  claim never uses open

  stroke.end()
  if history.retrace(direction, @game) is some(reached) { set_game(reached) }
}

fn take_step(next: Game) {
  stroke.end()
  if next != @game { make_move(next) }
}

// A move is one step to undo, unless it carries on the stroke that made the last.
pub fn make_move(next: Game, joins_last_step: Bool = false) {
  if not joins_last_step { history.record(@game) }
  set_game(next)
}

// Every change that the player makes to the painting or its crosses ends here.
fn set_game(next: Game) {
  if not saving.save_move(@show, @game, next) {
    follow_other_tab()
    return
  }

  @game = next
  @hint = none
  if @is_solved { dialogs.go_on_air_soon() } else { dialogs.go_off_air() }
}
