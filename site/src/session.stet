// The game that's being played, and all that can be done to it.
import ./dialogs
import ./easel
import ./history { Direction }
import ./pictures/shape { Point }
import ./pictures/sheet
import ./progress { Progress }
import ./rules/game { Game }
import ./rules/hint { Hint }
import ./rules/scene { Cell, Spot }
import ./rules/stack { Color, Layer }
import ./rules/tool { Tool }
import ./saving
import ./shows/show { Show }

// A drag of the brush. `last` is the pointer's latest place, which may be outside the layer.
data Stroke { pointer: Int, layer: Layer, tool: Tool, last: Point, has_changed: Bool = false }

// Until this is true the save may be stale, and saving it would lose the newer one for good.
pub var is_ready = false

pub var show = Show.day(:monday)
pub live late_number = if @show is :late(number) { number } else { saving.progress.late_number }
pub live broadcast = @show.broadcast()
pub var game = Game(@show.puzzle())
pub live is_solved = @game.is_solved()
pub live size = @game.puzzle.size()

pub var advice: Hint? = none

var stroke: Stroke? = none

pub live is_in_stroke = @stroke is not none
pub live can_fill_in = @game.can_fill_in()

task resume {
  await saving.recover()
  if not saving.progress.has_read_help { dialogs.open_help() }
  @show = saving.progress.show
  load(saving.progress.game(@show))
  @is_ready = true
}

pub fn open(chosen: Show) {
  // Choosing a show records no move, so it changes no painting, cross or tick.
  claim never uses Progress.keep

  if chosen == @show { return }
  saving.save_choice(chosen)
  history.put_away(@show, @game)
  @show = chosen
  easel.clear()
  load(saving.progress.game(chosen))
  history.take_out(chosen, @game)
}

// If another tab has painted this show, Undo here would wipe out its work.
pub fn follow_other_tab() {
  theirs = saving.progress.game(@show)
  if theirs != @game { load(theirs) }
}

fn load(loaded: Game) {
  @game = loaded
  @stroke = none
  @advice = none
  history.forget_open_show()
  dialogs.go_off_air()
}

// A stroke that went on would paint with the pencil on, or cross out with it off.
pub fn switch_pencil() {
  @stroke = none
  easel.switch_pencil()
}

pub fn begin_stroke(pointer: Int, layer: Layer, point: Point, brush: Color?) {
  spot = sheet.grid(@size).spot_at(point) else return
  easel.go_to(Cell { layer, spot })
  if @is_solved { return }
  held = tool.of(brush, easel.is_pencil_on)
  continue_stroke(Stroke { pointer, layer, tool: held, last: point }, [spot])
}

// `points` are the places that the pointer has been since it was last heard from.
pub fn move_pointer(pointer: Int, over: Layer, points: [Point]) {
  grid = sheet.grid(@size)
  easel.point_at(grid.spot_at(points.last() else return))
  var drag = copy @stroke else return
  if drag.pointer != pointer or drag.layer != over { return }

  var spots = List<Spot>()
  for point in points {
    spots += grid.spots_along(drag.last, point)
    drag.last = point
  }

  continue_stroke(drag, spots)
}

fn continue_stroke(drag: Stroke, spots: [Spot]) {
  var next = copy @game, held = drag.tool
  for spot in spots {
    // A solved show is locked, even against the rest of one move.
    if next.is_solved() { break }
    held.apply(edit next, [Cell { layer: drag.layer, spot }])
  }

  // A whole stroke is one step to undo.
  is_changed = next != @game
  if is_changed and not drag.has_changed { history.record(@game) }
  @stroke = Stroke { ..drag, tool: held, has_changed: drag.has_changed or is_changed }
  if is_changed { set_game(next) }
}

pub fn end_stroke(pointer: Int) {
  if @stroke?.pointer == pointer { @stroke = none }
}

pub fn brush_at_cursor(brush: Color?) {
  cell = Cell { layer: easel.layer, spot: easel.cursor else return }
  if @is_solved { return }
  var next = copy @game, held = tool.of(brush, easel.is_pencil_on)
  held.apply(edit next, [cell])
  take_step(next)
}

pub fn ask_for_hint() {
  found = hint.find(@game) else return
  @advice = found
  easel.go_to(found.cell)
}

pub fn take_hint() {
  taken = @advice else return
  take_step(taken.applied_to(@game))
}

pub fn fill_in() {
  if not @can_fill_in { return }
  var filled = copy @game
  filled.fill_in()
  take_step(filled)
}

pub fn start_over() { take_step(Game(@game.puzzle)) }

pub fn retrace(direction: Direction) {
  claim never uses open

  @stroke = none
  if history.retrace(direction, @game) is some(reached) { set_game(reached) }
}

fn take_step(next: Game) {
  @stroke = none
  if next == @game { return }
  history.record(@game)
  set_game(next)
}

// Every change that the player makes to the painting or its crosses ends here.
fn set_game(next: Game) {
  if not saving.save_move(@show, @game, next) {
    follow_other_tab()
    return
  }

  @game = next
  @advice = none
  if @is_solved {
    @stroke = none
    dialogs.go_on_air_soon()
  } else {
    dialogs.go_off_air()
  }
}
