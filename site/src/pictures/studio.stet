// The three layers standing one behind another, with one color see-through.
import ../rules/scene { Cell, Scene, Spot }
import ../rules/stack { Color, Layer }
import ./ink
import ./shape { Area, Point, Shape, extent, square_at }

// When `spread` is 1, the layers stand apart and are seen from the side. At 0 they're seen from
// the front, as the camera sees them, and fill the picture.
pub data Angle { size: Int, spread: F64 }

pub fn draw(scene: Scene, removed: Color, spread: F64, cursor: Spot?) -> List<Shape> {
  angle = Angle { size: scene.size(), spread }
  whole = Area { x: 0.0, y: 0.0, width: extent, height: extent }
  var shapes: List<Shape> = [:tile(whole, 0.0, ink.faded(ink.of(:black), 1.0 - spread))]
  for layer in reverse Layer.all {
    for spot in scene.spots() {
      cell = Cell { layer, spot }
      shapes.push(pane(angle, cell, scene.at(cell), removed))
    }

    if cursor is some(spot) {
      shapes += sightline(angle, Cell { layer, spot }, scene.stack(spot).frontmost(removed))
    }
  }

  shapes
}

// Rows and columns are measured in cells, and depth in layers.
fn Angle.project(self, row: F64, column: F64, depth: F64) -> Point {
  across = column / F64(@size)
  down = row / F64(@size)
  Point {
    x: mix(extent * across, 7.0 + 34.0 * across + 29.0 * depth, @spread),
    y: mix(extent * down, 19.0 + 55.0 * down + 15.0 * across - 8.0 * depth, @spread),
  }
}

fn mix(from: F64, to: F64, amount: F64) -> F64 { from + (to - from) * amount }

pub fn Angle.middle(self, spot: Spot, depth: F64) -> Point {
  @project(F64(spot.row) + 0.5, F64(spot.column) + 0.5, depth)
}

fn Angle.corners(self, cell: Cell) -> List<Point> {
  (row, column, depth) = (F64(cell.spot.row), F64(cell.spot.column), F64(Int(cell.layer)))
  [
    @project(row, column, depth),
    @project(row, column + 1.0, depth),
    @project(row + 1.0, column + 1.0, depth),
    @project(row + 1.0, column, depth),
  ]
}

// A cell of the removed color is left as a pane of tinted glass, which clears as the layers close.
fn pane(angle: Angle, cell: Cell, paint: Color?, removed: Color) -> Shape {
  corners = angle.corners(cell)
  color = paint else return :polygon(corners, ink.faded(ink.blank, 0.92), ink.faded(ink.white, 0.2))
  fill = ink.of(:lit(color))
  if color == removed {
    :polygon(corners, ink.faded(fill, 0.07 * angle.spread), ink.faded(fill, 0.4 * angle.spread))
  } else {
    :polygon(corners, fill, ink.shade)
  }
}

// The part of the camera's line of sight that arrives at this cell, if it gets that far.
fn sightline(angle: Angle, cell: Cell, stop: Layer?) -> List<Shape> {
  if stop is some(layer) and Int(layer) < Int(cell.layer) { return [] }
  depth = F64(Int(cell.layer))
  here = angle.middle(cell.spot, depth)
  var shapes: List<Shape> = [:beam(angle.middle(cell.spot, depth - 1.0), here, ink.white)]
  if stop == cell.layer {
    shapes.push(:tile(square_at(here, 4.4), 2.2, ink.dark))
    shapes.push(:tile(square_at(here, 3.2), 1.6, ink.white))
  } else if cell.layer == :map {
    shapes.push(:beam(here, angle.middle(cell.spot, depth + 1.0), ink.white))
  }

  shapes
}
