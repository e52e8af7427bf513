import ../rules/helpers { drawn }
import ../rules/puzzle { Puzzle }

test "a padlock marks each given cell, and no other" {
  hidden = drawn(2, "GR GG  GB GY  BY GR")
  var locked = List<Spot>()
  for shape in draw(Game.resume(Puzzle(hidden), hidden), :map) {
    if shape is :symbol(outline, area, _) and outline == padlock {
      locked.push(grid(2).spot_at(area.center()) else panic("a padlock is off the sheet"))
    }
  }

  expect locked == [Spot { row: 0, column: 1 }, Spot { row: 1, column: 1 }]
}
