// Where the cells of a square grid are, in a picture.
import ../rules/scene { Spot }
import ./shape { Area, Point }

// The grid starts at the picture's top left corner, and is `side` across.
pub data Grid { size: Int, side: F64 }

pub fn Grid.pitch(self) -> F64 { @side / F64(@size) }

pub fn Grid.area(self, spot: Spot) -> Area {
  pitch = @pitch()
  Area { x: F64(spot.column) * pitch, y: F64(spot.row) * pitch, width: pitch, height: pitch }
}

pub fn Grid.spot_at(self, point: Point) -> Spot? {
  if not (0.0 <= point.x < @side and 0.0 <= point.y < @side) { return none }
  Spot {
    row: (point.y / @pitch()).floor().to_int_clamped(0, @size - 1),
    column: (point.x / @pitch()).floor().to_int_clamped(0, @size - 1),
  }
}

// The spots that a straight stroke crosses after leaving `from`, ending with `to`.
pub fn path(from: Spot, to: Spot) -> List<Spot> {
  steps = max((to.row - from.row).abs(), (to.column - from.column).abs())
  List.filled_by(steps, step => Spot {
    row: part_way(from.row, to.row, step + 1, steps),
    column: part_way(from.column, to.column, step + 1, steps),
  })
}

// Rounds to the nearest whole number.
fn part_way(from: Int, to: Int, step: Int, steps: Int) -> Int {
  from + (2 * (to - from) * step + steps).floor_div(2 * steps)
}
