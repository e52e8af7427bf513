// The game that's being played, and all that can be done to it.
import ./pictures/grid
import ./rules/game { Game }
import ./rules/puzzle { Puzzle }
import ./rules/scene { Cell, Spot }
import ./rules/stack { Color, Layer }
import ./shows/show { Show }

// A drag of the brush. `last` is none while the pointer is outside the layer.
data Stroke { pointer: Int, layer: Layer, color: Color?, last: Spot? }

pub var show = Show.day(:monday)
pub live broadcast = @show.broadcast()
pub var game = Game(Puzzle(@broadcast.scene))
pub live size = @game.puzzle.size()

// The eraser is none.
pub var brush: Color? = :green
pub var layer = Layer.forecaster
pub var cursor: Spot? = none

var stroke: Stroke? = none

pub fn choose_brush(color: Color?) { @brush = color }

pub fn choose_layer(chosen: Layer) { @layer = chosen }

// The cursor stays where it was when the pointer leaves a grid, so that its counts can be read.
pub fn point_at(spot: Spot?) {
  if spot is not none { @cursor = spot }
}

pub fn begin_stroke(pointer: Int, cell: Cell, color: Color?) {
  @stroke = Stroke { pointer, layer: cell.layer, color, last: none }
  @layer = cell.layer
  move_pointer(pointer, cell.layer, cell.spot)
}

pub fn move_pointer(pointer: Int, over: Layer, spot: Spot?) {
  point_at(spot)
  drag = @stroke else return
  if drag.pointer != pointer or drag.layer != over { return }

  @stroke = Stroke { ..drag, last: spot }
  to = spot else return
  for crossed in if drag.last is some(from) { grid.path(from, to) } else { [to] } {
    @game.paint(Cell { layer: over, spot: crossed }, drag.color)
  }
}

pub fn end_stroke(pointer: Int) {
  if @stroke?.pointer == pointer { @stroke = none }
}
