import ../plain
import ../rules/helpers { drawn, scrambled, under_way }
import ../rules/puzzle { Puzzle }
import ../rules/sketch

test "a padlock marks each given cell, and no other" {
  hidden = drawn(2, "GR GG  GB GY  BY GR")
  var locked = List<Spot>()
  for shape in draw(Game.resume(Puzzle(hidden), hidden), :map) {
    if shape is :symbol(outline, area, _) and outline == padlock {
      locked.push(grid(2).spot_at(area.center()) else panic("a padlock is off the sheet"))
    }
  }

  expect locked == [Spot { row: 0, column: 1 }, Spot { row: 1, column: 1 }]
}

test "each cell has the color and symbol that it's painted, and a blank has neither" (
  seed: Int,
  layer: Layer,
) {
  game = under_way(scrambled(4, seed), seed)
  var looks = List.filled(16, List<Text>())
  for shape in draw(game, layer) {
    (area, look) = match shape {
      // A given cell is also dimmed, and has a padlock.
      :tile(_, _, fill) if fill == ink.faded(ink.dark, 0.25) => continue
      :symbol(outline, _, _) if outline == padlock => continue
      :tile(place, _, fill) => (place, fill)
      :symbol(outline, place, _) => (place, outline)
      else => panic("a sheet has only tiles and symbols")
    }

    spot = grid(4).spot_at(area.center()) else panic("a shape is off the sheet")
    looks[4 * spot.row + spot.column].push(look)
  }

  letters = sketch.write(game.painting)
  for i, found in looks {
    letter = letters[16 * Int(layer) + i]
    pixel = plain.pixel_named(letter)
    expect found == if letter == '.' { [ink.blank] } else { [ink.of(pixel), ink.symbol(pixel)] }
  }
}
