// The stroke that's under way: a drag of the brush, or a key's dab at the cursor.
import ./easel
import ./pictures/shape { Point }
import ./pictures/sheet
import ./rules/scene { Cell, Spot }
import ./rules/stack { Color, Layer }
import ./rules/tool { Tool }
import ./session

// `last` is the pointer's latest place, which may be outside the layer.
data Pointer { id: Int, last: Point }

// A key's stroke has no pointer.
data Stroke { layer: Layer, tool: Tool, pointer: Pointer?, has_changed: Bool = false }

var current: Stroke? = none

pub live is_under_way = @current is not none

// The session calls this too, since any other move ends a stroke, and so does another game.
pub fn end() { @current = none }

pub fn press(id: Int, layer: Layer, point: Point, brush: Color?) {
  cell = Cell { layer, spot: sheet.grid(session.size).spot_at(point) else return }
  easel.go_to(cell)
  begin(cell, brush, Pointer { id, last: point })
}

// `points` are the places that the pointer has been since it was last heard from.
pub fn move_pointer(id: Int, over: Layer, points: [Point]) {
  grid = sheet.grid(session.size)
  easel.point_at(grid.spot_at(points.last() else return))
  stroke = @current else return
  var pointer = copy stroke.pointer else return
  if pointer.id != id or stroke.layer != over { return }

  var spots = List<Spot>()
  for point in points {
    spots += grid.spots_along(pointer.last, point)
    pointer.last = point
  }

  carry_on(Stroke { ..stroke, pointer }, spots)
}

pub fn lift(id: Int) {
  if @current?.pointer?.id == id { end() }
}

pub fn dab_at_cursor(brush: Color?) {
  begin(Cell { layer: easel.layer, spot: easel.cursor else return }, brush, none)
  end()
}

// A stroke that went on would paint with the pencil on, or cross out with it off.
pub fn switch_pencil() {
  end()
  easel.switch_pencil()
}

fn begin(cell: Cell, brush: Color?, pointer: Pointer?) {
  if session.is_solved { return }
  held = tool.of(brush, easel.is_pencil_on)
  carry_on(Stroke { layer: cell.layer, tool: held, pointer }, [cell.spot])
}

fn carry_on(stroke: Stroke, spots: [Spot]) {
  var next = copy session.game, held = stroke.tool
  held.apply(edit next, spots.map(spot => Cell { layer: stroke.layer, spot }))
  is_changed = next != session.game
  @current = Stroke { ..stroke, tool: held, has_changed: stroke.has_changed or is_changed }
  if is_changed { session.make_move(next, joins_last_step: stroke.has_changed) }
  if session.is_solved { end() }
}
