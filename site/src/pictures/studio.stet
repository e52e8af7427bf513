// The three layers standing one behind another, with one color see-through.
import ../rules/scene { Cell, Scene, Spot }
import ../rules/stack { Color, Layer }
import ./ink
import ./shape { Area, Point, Shape, extent, square_at }

const sheet_width = 34.0

const smile =
  "M7.5 6.5a1.8 2.3 0 1 0 .01 0zM16.5 6.5a1.8 2.3 0 1 0 .01 0zM6.5 14h11a5.5 5 0 0 1-11 0z"

// How far a cell's shadow reaches past each of its corners, clockwise from the top left.
const edge = [
  Point { x: -0.7, y: -0.7 },
  Point { x: 1.2, y: -0.7 },
  Point { x: 1.2, y: 1.4 },
  Point { x: -0.7, y: 1.4 },
]

// When `spread` is 1, the layers stand apart and are seen from the side. At 0 they're seen from
// the front, as the camera sees them, and fill the picture.
pub data Angle { size: Int, spread: F64 }

pub fn draw(scene: Scene, removed: Color, spread: F64, cursor: Spot?) -> List<Shape> {
  angle = Angle { size: scene.size(), spread }
  whole = Area { x: 0.0, y: 0.0, width: extent, height: extent }
  var shapes: List<Shape> = [:tile(whole, 0.0, ink.faded(ink.of(:black), 1.0 - spread))]
  for layer in reverse Layer.all {
    shapes += draw_layer(angle, scene, layer, removed)
    if cursor is some(spot) {
      shapes += sightline(angle, Cell { layer, spot }, scene.stack(spot).frontmost(removed))
    }
  }

  shapes
}

fn draw_layer(angle: Angle, scene: Scene, layer: Layer, removed: Color) -> List<Shape> {
  cells = scene.cells().filter(cell => cell.layer == layer)
  solid = cells.filter(cell => scene.at(cell) != removed)
  var shapes = solid.map(cell => shadow(angle, cell))
  shapes += cells.map(cell => pane(angle, cell, scene.at(cell), removed))
  if layer == :map {
    shapes += solid.filter_map(cell => weather_symbol(angle, cell.spot, try scene.at(cell)))
  }

  shapes
}

// The forecaster's face, which vanishes if the cells that it's on do.
pub fn draw_face(scene: Scene, removed: Color, spread: F64, face: [Spot]) -> List<Shape> {
  if face.all(spot => scene.stack(spot).forecaster == removed) { return [] }
  angle = Angle { size: scene.size(), spread }
  (left, right) = (angle.middle(face[0], 0.0), angle.middle(face[face.size - 1], 0.0))
  center = Point { x: mix(left.x, right.x, 0.5), y: mix(left.y, right.y, 0.5) }
  side = mix(extent, sheet_width, spread) / F64(angle.size)
  [:symbol(smile, square_at(center, side), ink.dark)]
}

// Rows and columns are measured in cells, and depth in layers.
fn Angle.project(self, row: F64, column: F64, depth: F64) -> Point {
  across = column / F64(@size)
  down = row / F64(@size)
  Point {
    x: mix(extent * across, 7.0 + sheet_width * across + 29.0 * depth, @spread),
    y: mix(extent * down, 19.0 + 55.0 * down + 15.0 * across - 8.0 * depth, @spread),
  }
}

fn mix(from: F64, to: F64, amount: F64) -> F64 { from + (to - from) * amount }

pub fn Angle.middle(self, spot: Spot, depth: F64) -> Point {
  @project(F64(spot.row) + 0.5, F64(spot.column) + 0.5, depth)
}

fn Angle.corners(self, cell: Cell) -> List<Point> {
  (row, column, depth) = (F64(cell.spot.row), F64(cell.spot.column), F64(Int(cell.layer)))
  [
    @project(row, column, depth),
    @project(row, column + 1.0, depth),
    @project(row + 1.0, column + 1.0, depth),
    @project(row + 1.0, column, depth),
  ]
}

// Once the layers have closed up, only a dark edge shows where one ends and the next begins.
fn shadow(angle: Angle, cell: Cell) -> Shape {
  corners = angle.corners(cell)
  grown = List.filled_by(4, i => Point { x: corners[i].x + edge[i].x, y: corners[i].y + edge[i].y })
  :polygon(grown, ink.faded(ink.dark, angle.flatness()), "transparent")
}

// The map has weather symbols on it, once it faces the camera.
fn weather_symbol(angle: Angle, spot: Spot, color: Color) -> Shape {
  area = square_at(angle.middle(spot, F64(Int(Layer.map))), 0.4 * extent / F64(angle.size))
  :symbol(ink.symbol(:lit(color)), area, ink.faded(ink.dark, 0.22 * angle.flatness()))
}

// This stays at 0 until the layers have almost closed.
fn Angle.flatness(self) -> F64 { max(0.0, 1.0 - 4.0 * @spread) }

// A cell of the removed color is left as a pane of tinted glass, which clears as the layers close.
fn pane(angle: Angle, cell: Cell, paint: Color?, removed: Color) -> Shape {
  corners = angle.corners(cell)
  color = paint else return :polygon(corners, ink.faded(ink.blank, 0.92), ink.faded(ink.white, 0.2))
  fill = ink.of(:lit(color))
  if color == removed {
    :polygon(corners, ink.faded(fill, 0.07 * angle.spread), ink.faded(fill, 0.4 * angle.spread))
  } else {
    :polygon(corners, fill, if angle.spread > 0.0 { ink.shade } else { fill })
  }
}

// The part of the camera's line of sight that arrives at this cell, if it gets that far.
fn sightline(angle: Angle, cell: Cell, stop: Layer?) -> List<Shape> {
  if stop is some(layer) and Int(layer) < Int(cell.layer) { return [] }
  depth = F64(Int(cell.layer))
  here = angle.middle(cell.spot, depth)
  var shapes: List<Shape> = [:beam(angle.middle(cell.spot, depth - 1.0), here, ink.white)]
  if stop == cell.layer {
    shapes.push(:tile(square_at(here, 4.4), 2.2, ink.dark))
    shapes.push(:tile(square_at(here, 3.2), 1.6, ink.white))
  } else if cell.layer == :map {
    shapes.push(:beam(here, angle.middle(cell.spot, depth + 1.0), ink.white))
  }

  shapes
}
