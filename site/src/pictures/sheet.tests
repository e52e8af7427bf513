import ../rules/game { Cross }
import ../rules/helpers { crossed_at_random, example_scene, scrambled, under_way }
import ../rules/puzzle { Puzzle }
import ../rules/scene_text
import ../test_helpers/plain

test "a padlock marks each given cell, and no other" {
  hidden = example_scene()
  var locked = List<Spot>()
  for shape in draw(Game.resume(Puzzle(hidden), hidden), :map) {
    if shape is :symbol(outline, area, _) and outline == padlock {
      locked.push(grid(2).spot_at(area.center()) else panic("a padlock is off the sheet"))
    }
  }

  expect locked == [Spot { row: 0, column: 1 }, Spot { row: 1, column: 1 }]
}

test "each cell has the color and symbol that it's painted, and a blank has neither" (
  seed: Int,
  layer: Layer,
) {
  game = under_way(scrambled(4, seed), seed)
  var looks = List.filled(16, List<Text>())
  for shape in draw(game, layer) {
    (area, look) = match shape {
      // A given cell is also dimmed, and has a padlock.
      :tile(_, _, fill) if fill == ink.faded(ink.dark, 0.25) => continue
      :symbol(outline, _, _) if outline == padlock => continue
      :tile(place, _, fill) => (place, fill)
      :symbol(outline, place, _) => (place, outline)
      else => panic("a sheet has only tiles and symbols")
    }

    spot = grid(4).spot_at(area.center()) else panic("a shape is off the sheet")
    looks[4 * spot.row + spot.column].push(look)
  }

  letters = scene_text.write(game.painting)
  for i, found in looks {
    letter = letters[16 * Int(layer) + i]
    pixel = plain.pixel_named(letter)
    expect found == if letter == '.' { [ink.blank] } else { [ink.of(pixel), ink.symbol(pixel)] }
  }
}

test "each cross on a blank cell is its color's symbol, struck through, inside its own corner" (
  seed: Int,
  layer: Layer,
) {
  game = crossed_at_random(under_way(scrambled(4, seed), seed), seed)
  var found = Set<Cross>()
  for shapes in draw_crosses(game, layer).chunks(3) {
    [:symbol(outline, area, fill), _, last] = shapes else panic("a cross starts with a symbol")
    expect last == Shape.symbol(strike, area, ink.white)

    // A grid that's twice as fine has a spot for each corner.
    quarter = grid(8).spot_at(Point { x: area.x, y: area.y }) else panic("it's off the sheet")
    expect grid(8).spot_at(Point { x: area.x + area.width, y: area.y + area.height }) == quarter
    color = Color.all[2 * (quarter.row % 2) + quarter.column % 2]
    expect outline == ink.symbol(:lit(color)) and fill == ink.of(:lit(color))
    spot = Spot { row: quarter.row / 2, column: quarter.column / 2 }
    expect found.add(Cross { cell: Cell { layer, spot }, color })
  }

  expect found
    == game.crosses.filter(it => it.cell.layer == layer and game.painting.at(it.cell) is none)
}

test "a cross is at least 13 pixels across on Sunday's enlarged layer, which is 230" {
  area = grid(7).area(Spot { row: 0, column: 0 }).inset(0.5)
  expect draw_cross(area, :red)[0] is :symbol(_, place, _) and place.width * 2.3 >= 13.0
}
