// One layer, laid flat for painting.
import ../rules/game { Game }
import ../rules/hint { Hint }
import ../rules/scene { Cell, Spot }
import ../rules/stack { Color, Layer }
import ./grid { Grid }
import ./ink
import ./shape { Area, Point, Shape, extent, square_at }

const padlock =
  "M12 2a5 5 0 0 1 5 5v3h2v12H5V10h2V7a5 5 0 0 1 5-5zm0 3a2 2 0 0 0-2 2v3h4V7a2 2 0 0 0-2-2z"

// The stroke through a crossed-out symbol, and the gap that sets it off. It runs across the leaf
// and the bolt, and not along them.
const strike = "M1 2.4 2.4 1 23 21.6 21.6 23z"
const strike_gap = "M.6 2.8 2.8.6 23.4 21.2 21.2 23.4z"

// Which way a color's cross is from the middle of its cell.
table direction(color: Color) -> (F64, F64) {
  :green  => (-1.0, -1.0)
  :blue   => (1.0, -1.0)
  :red    => (-1.0, 1.0)
  :yellow => (1.0, 1.0)
}

pub fn grid(size: Int) -> Grid { Grid { size, side: extent } }

pub fn draw(game: Game, layer: Layer) -> List<Shape> {
  game.painting.spots().flat_map(spot => {
    cell = Cell { layer, spot }
    area = grid(game.puzzle.size()).area(spot).inset(0.5)
    draw_cell(area, game.painting.at(cell), game.puzzle.is_given(cell))
  })
}

fn draw_cell(area: Area, paint: Color?, is_given: Bool) -> List<Shape> {
  color = paint else return [:tile(area, 1.6, ink.blank)]
  var shapes: List<Shape> = [
    :tile(area, 1.6, ink.of(:lit(color))),
    :symbol(ink.symbol(:lit(color)), square_at(area.center(), area.width * 0.45), ink.shade),
  ]
  if is_given {
    corner = Area { x: area.x + 0.7, y: area.y + 0.7, width: 4.4, height: 4.4 }
    shapes.push(:tile(area, 1.6, ink.faded(ink.dark, 0.25)))
    shapes.push(:symbol(padlock, corner, ink.faded(ink.dark, 0.8)))
  }

  shapes
}

// These go over the cursor and a hint's ring, which would hide most of them in a small cell.
pub fn draw_crosses(game: Game, layer: Layer) -> List<Shape> {
  game.painting.spots().flat_map(spot => {
    area = grid(game.puzzle.size()).area(spot).inset(0.5)
    game.crossed_out(Cell { layer, spot }).flat_map(color => draw_cross(area, color))
  })
}

fn draw_cross(cell: Area, color: Color) -> List<Shape> {
  (right, down) = direction(color)
  (middle, reach) = (cell.center(), cell.width * 0.235)
  area =
    square_at(Point { x: middle.x + right * reach, y: middle.y + down * reach }, cell.width * 0.43)
  [
    :symbol(ink.symbol(:lit(color)), area, ink.of(:lit(color))),
    :symbol(strike_gap, area, ink.blank),
    :symbol(strike, area, ink.white),
  ]
}

// The cursor is on all three layers, and is boldest on the one that's being painted.
pub fn draw_cursor(size: Int, cursor: Spot?, is_active: Bool) -> List<Shape> {
  area = grid(size).area(cursor else return []).inset(0.8)
  [
    :frame(area.inset(0.8), 1.0, ink.faded(ink.dark, 0.6), 0.8),
    :frame(area, 1.6, ink.white, if is_active { 1.4 } else { 0.6 }),
  ]
}

pub fn draw_hint(size: Int, layer: Layer, hint: Hint?) -> List<Shape> {
  cell = hint?.cell else return []
  if cell.layer != layer { return [] }
  area = grid(size).area(cell.spot)
  ring = square_at(area.center(), area.width * 0.6)
  [:frame(ring, ring.width / 2.0, ink.dark, 2.6), :frame(ring, ring.width / 2.0, ink.hint, 1.4)]
}
