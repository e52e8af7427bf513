// Where the cells of a square grid are, in a picture.
import ../rules/scene { Spot }
import ./shape { Area, Point }

// A share of a cell that's more than the browser's rounding, and far less than a pixel.
const rounding = 0.00001

// The grid starts at the picture's top left corner, and is `side` across.
pub data Grid { size: Int, side: F64 }

pub fn Grid.pitch(self) -> F64 { @side / F64(@size) }

pub fn Grid.area(self, spot: Spot) -> Area {
  pitch = @pitch()
  Area { x: F64(spot.column) * pitch, y: F64(spot.row) * pitch, width: pitch, height: pitch }
}

// A length in cells. One that's whole but for rounding is made whole, so that it's on the edge.
fn Grid.in_cells(self, length: F64) -> F64 {
  cells = length / @pitch()
  if (cells - cells.round()).abs() < rounding { cells.round() } else { cells }
}

// A cell has its top and left edges.
pub fn Grid.spot_at(self, point: Point) -> Spot? {
  (right, down) = (@in_cells(point.x), @in_cells(point.y))
  if not (0.0 <= right < F64(@size) and 0.0 <= down < F64(@size)) { return none }
  Spot {
    row: down.floor().to_int_clamped(0, @size - 1),
    column: right.floor().to_int_clamped(0, @size - 1),
  }
}

fn Grid.is_corner(self, point: Point) -> Bool {
  [point.x, point.y].all(length => @in_cells(length) == @in_cells(length).round())
}

// The spots along a straight line, in order, but for those that it meets only at a corner. Either
// end may be outside the grid.
pub fn Grid.spots_along(self, from: Point, to: Point) -> List<Spot> {
  // The edges cut the line into pieces, each of which is in one cell.
  cuts = ([0.0, 1.0][..] + @crossings(from.x, to.x) + @crossings(from.y, to.y)).sorted()
  middles = List.filled_by(cuts.size - 1, i => part_way(from, to, (cuts[i] + cuts[i + 1]) / 2.0))

  var spots = List<Spot>()
  for point in [from][..] + middles + [to] {
    spot = @spot_at(point) else continue
    if not @is_corner(point) and spots.last() != spot { spots.push(spot) }
  }

  spots
}

// The shares of the way from one coordinate to another at which an edge is crossed.
fn Grid.crossings(self, from: F64, to: F64) -> List<F64> {
  List
    .filled_by(@size + 1, i => F64(i) * @pitch())
    .filter(edge => min(from, to) < edge < max(from, to))
    .map(edge => (edge - from) / (to - from))
}

fn part_way(from: Point, to: Point, share: F64) -> Point {
  Point { x: from.x + (to.x - from.x) * share, y: from.y + (to.y - from.y) * share }
}
