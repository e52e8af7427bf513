import random
import ../test_helpers/plain

fn spot(row: Int, column: Int) -> Spot { Spot { row, column } }

test "a point is in the cell that's drawn around it, or else in none" {
  grid = Grid { size: 4, side: 64.0 }
  expect grid.spot_at(Point { x: 0.0, y: 63.9 }) == spot(3, 0)
  expect grid.spot_at(Point { x: 31.9, y: 32.0 }) == spot(2, 1)
  expect grid.spot_at(grid.area(spot(1, 3)).center()) == spot(1, 3)
  expect grid.spot_at(Point { x: 64.0, y: 1.0 }) is none
  expect grid.spot_at(Point { x: 1.0, y: -0.1 }) is none
}

test "a quick stroke leaves no gaps" {
  grid = Grid { size: 4, side: 64.0 }
  (first, second) = (grid.area(spot(1, 3)).center(), grid.area(spot(1, 0)).center())
  expect grid.spots_along(first, second) == [spot(1, 3), spot(1, 2), spot(1, 1), spot(1, 0)]
  expect grid.spots_along(grid.area(spot(0, 0)).center(), grid.area(spot(3, 1)).center())
    == [spot(0, 0), spot(1, 0), spot(2, 1), spot(3, 1)]
  expect grid.spots_along(first, first) == [spot(1, 3)]
}

// With cells of a few pixels, many lines meet an edge or a corner.
test "a line has the same cells as a plain walk along it, whole or a step at a time" {
  var rng = random.new(1)
  for _ in 0..5000 {
    (size, pitch) = (3 + rng.below(5), 1 + rng.below(6))
    [x, y, end_x, end_y] =
      List.filled_by(4, _ => rng.below((size + 4) * pitch) - 2 * pitch) else panic("there are four")
    expected = plain.cells_along((x, y), (end_x, end_y), pitch, size).map(it => spot(it.0, it.1))

    scale = 100.0 / F64(size * pitch)
    from = Point { x: F64(x) * scale, y: F64(y) * scale }
    to = Point { x: F64(end_x) * scale, y: F64(end_y) * scale }
    grid = Grid { size, side: 100.0 }
    expect grid.spots_along(from, to) == expected

    steps = 2 + rng.below(20)
    var slowly = Set<Spot>()
    for step in 0..steps {
      [start, end] = [step, step + 1].map(it => part_way(from, to, F64(it) / F64(steps)))
        else panic("there are two")
      for passed in grid.spots_along(start, end) { slowly.add(passed) }
    }

    expect slowly == Set.of(expected)
  }
}
