// Three square layers, one behind another, and the counts that test shots take of them.
import ./stack { Color, Layer, Pixel, Stack }

// A position on the screen. Rows and columns are numbered from 0.
pub data Spot { row: Int, column: Int }
pub data Cell { layer: Layer, spot: Spot }

pub type Line = row(Int) | column(Int)

// One thing to count: the pixels of one kind, along one line of one shot.
pub data Tally { removed: Color, line: Line, pixel: Pixel }

pub const pixels: List<Pixel> = [:lit(:green), :lit(:blue), :lit(:red), :lit(:yellow), :black]

pub fn Line.number(self) -> Int {
  match self {
    :row(number) | :column(number) => number
  }
}

pub fn Line.spot(self, along: Int) -> Spot {
  match self {
    :row(row) => Spot { row, column: along }
    :column(column) => Spot { row: along, column }
  }
}

pub type Scene { rows: List<List<Stack>> }
  claim every row in @rows { row.size == @rows.size }

pub fn Scene.blank(size: Size) -> Scene {
  claim result.size() == size
  claim every spot: Spot { not result.has(spot) or result.stack(spot) == Stack {} }

  Scene { rows: List.filled(size, List.filled(size, Stack {})) }
}

pub fn Scene.size(self) -> Size { @rows.size }

pub fn Scene.has(self, spot: Spot) -> Bool {
  0 <= spot.row < @size() and 0 <= spot.column < @size()
}

pub fn Scene.stack(self, spot: Spot) -> Stack {
  require @has(spot)

  @rows[spot.row][spot.column]
}

pub fn Scene.at(self, cell: Cell) -> Color? {
  require @has(cell.spot)

  @stack(cell.spot).at(cell.layer)
}

pub fn Scene.paint(edit self, cell: Cell, color: Color?) {
  require @has(cell.spot)
  claim @size() == old @size()
  claim @stack(cell.spot) == (old @stack(cell.spot)).painted(cell.layer, color)
  claim every spot: Spot {
    if @has(spot) and spot != cell.spot { @stack(spot) == (old self).stack(spot) }
  }

  @rows[cell.spot.row][cell.spot.column] = @stack(cell.spot).painted(cell.layer, color)
}

pub fn Scene.is_complete(self) -> Bool {
  claim result == every spot: Spot { not @has(spot) or @stack(spot).is_complete() }

  @spots().all(spot => @stack(spot).is_complete())
}

// Whether every cell that's painted in `partial` has the same color here.
pub spec fn Scene.extends(self, partial: Scene) -> Bool {
  @size() == partial.size()
    and every spot: Spot { not @has(spot) or @stack(spot).extends(partial.stack(spot)) }
}

// Whether two scenes have the same colors and the same blanks.
pub spec fn is_same(a: Scene, b: Scene) -> Bool {
  a.size() == b.size() and every cell: Cell { not a.has(cell.spot) or a.at(cell) == b.at(cell) }
}

// A scene with no blanks is the same as any that extends it.
pub proof fn no_blanks_is_whole(partial: Scene, whole: Scene) {
  require whole.extends(partial)
  require every cell: Cell { not partial.has(cell.spot) or partial.at(cell) is not none }
  claim partial.extends(whole)

  prove every spot: Spot {
    if partial.has(spot) { partial.stack(spot) == whole.stack(spot) }
  } by {
    prove partial.at(Cell { layer: :forecaster, spot }) is not none
    prove partial.at(Cell { layer: :desk, spot }) is not none
    prove partial.at(Cell { layer: :map, spot }) is not none
  }
}

// These depend only on the size, so a saved painting is read in the order that it was written.
pub fn Scene.spots(self) -> List<Spot> { spots_of(@size()) }
pub fn Scene.cells(self) -> List<Cell> { cells_of(@size()) }

// Every spot, in reading order.
fn spots_of(size: Size) -> List<Spot> {
  claim every spot: Spot {
    result.has(spot) == (0 <= spot.row < size and 0 <= spot.column < size)
  }

  var spots = List<Spot>()
  for row in 0..size {
    for column in 0..size {
      invariant every spot: Spot {
        spots.has(spot)
          == (0 <= spot.row < size
            and 0 <= spot.column < size
            and (spot.row, spot.column) < (row, column))
      }

      spots.push(Spot { row, column })
    }
  }

  spots
}

// Every cell, from the front layer to the back.
fn cells_of(size: Size) -> List<Cell> {
  claim every cell: Cell {
    result.has(cell) == (0 <= cell.spot.row < size and 0 <= cell.spot.column < size)
  }

  spots = spots_of(size)
  Layer.all.flat_map(layer => spots.map(spot => Cell { layer, spot }))
}

// Every row, and then every column.
pub fn Scene.lines(self) -> List<Line> {
  List.filled_by(@size(), row => Line.row(row))
    + List.filled_by(@size(), column => Line.column(column))
}

pub fn Scene.has_line(self, line: Line) -> Bool { 0 <= line.number() < @size() }

// Whether the pixel that's this far along the tally's line is of the kind that it counts.
pub spec fn Scene.shows(self, tally: Tally, along: Int) -> Bool {
  spot = match tally.line {
    :row(row) => Spot { row, column: along }
    :column(column) => Spot { row: along, column }
  }

  @has(spot) and @stack(spot).pixel(tally.removed) == tally.pixel
}

// A pixel that still depends on an unpainted cell isn't counted as anything.
pub fn Scene.count(self, tally: Tally) -> Int {
  require @has_line(tally.line)
  claim result == range_list(0, @size()).count(along => @shows(tally, along))

  var total = 0
  for along in 0..@size() {
    if @stack(tally.line.spot(along)).pixel(tally.removed) == tally.pixel { total += 1 }
  }

  total
}

// Whether all four shots of `other` have the same counts as this scene's, on every line.
pub fn Scene.has_counts_of(self, other: Scene) -> Bool {
  require @size() == other.size()
  claim result == every tally: Tally {
    not @has_line(tally.line) or @count(tally) == other.count(tally)
  }

  @tallies().all(tally => @count(tally) == other.count(tally))
}

// Everything that the four shots count.
pub fn Scene.tallies(self) -> List<Tally> {
  claim every tally: Tally { result.has(tally) == @has_line(tally.line) }

  var tallies = List<Tally>()
  for number in 0..@size() {
    tallies += tallies_along(:row(number)) + tallies_along(:column(number))
  }

  tallies
}

fn tallies_along(line: Line) -> List<Tally> {
  claim every tally: Tally { result.has(tally) == (tally.line == line) }

  Color.all.flat_map(removed => pixels.map(pixel => Tally { removed, line, pixel }))
}

// Painting more cells never lowers a count, and a pixel that newly shows raises it. This is proved
// by induction on the length of the line.
pub proof fn counts_grow(fuller: Scene, partial: Scene, tally: Tally, length: Size) {
  require fuller.extends(partial)

  spec before = range_list(0, length).count(along => partial.shows(tally, along))
  spec after = range_list(0, length).count(along => fuller.shows(tally, along))
  claim after >= before
  claim every along in 0..length {
    if fuller.shows(tally, along) and not partial.shows(tally, along) { after > before }
  }

  if length > 0 {
    counts_grow(fuller, partial, tally, length - 1)
    prove not partial.shows(tally, length - 1) or fuller.shows(tally, length - 1)
  }
}
