fn spot(row: Int, column: Int) -> Spot { Spot { row, column } }

test "a point is in the cell that's drawn around it, or else in none" {
  grid = Grid { size: 4, side: 64.0 }
  expect grid.spot_at(Point { x: 0.0, y: 63.9 }) == spot(3, 0)
  expect grid.spot_at(Point { x: 31.9, y: 32.0 }) == spot(2, 1)
  expect grid.spot_at(grid.area(spot(1, 3)).center()) == spot(1, 3)
  expect grid.spot_at(Point { x: 64.0, y: 1.0 }) is none
  expect grid.spot_at(Point { x: 1.0, y: -0.1 }) is none
}

test "a quick stroke leaves no gaps" {
  expect path(spot(1, 3), spot(1, 0)) == [spot(1, 2), spot(1, 1), spot(1, 0)]
  expect path(spot(0, 0), spot(3, 1)) == [spot(1, 0), spot(2, 1), spot(3, 1)]
  expect path(spot(2, 2), spot(2, 2)).is_empty()
}
