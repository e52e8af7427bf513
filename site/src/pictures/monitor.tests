import ../rules/helpers { cell, drawn, scrambled }
import ../rules/puzzle { Puzzle }
import ../rules/sketch

// Without green, this shows blue and red over black and yellow.
fn example() -> Game { Game(Puzzle(drawn(2, "GR GG  GB GY  BY GR"))) }

// The numbers whose middles pass the test, in reading order.
fn numbers(shapes: [Shape], is_wanted: fn(Point) -> Bool) -> List<Int> {
  var found = List<(Int, Int, Int)>()
  for shape in shapes {
    if shape is :number(value, area, _) and is_wanted(area.center()) {
      found.push((area.y.to_int_clamped(0, 100), area.x.to_int_clamped(0, 100), value))
    }
  }

  found.sorted().map(entry => entry.2)
}

// The color of the last opaque tile that covers this point.
fn tile_at(shapes: [Shape], x: F64, y: F64) -> Text? {
  var found: Text? = none
  for shape in shapes {
    if shape is :tile(area, _, fill) and fill.size == 7 {
      if area.x < x < area.x + area.width and area.y < y < area.y + area.height { found = fill }
    }
  }

  found
}

test "the rows' counts are on the right, and the columns' are below" {
  shapes = draw(example(), :green)

  // The lanes are blue, red, yellow and black.
  expect numbers(shapes, at => at.x > 64.0 and at.y < 32.0) == [1, 1, 0, 0]
  expect numbers(shapes, at => at.x > 64.0 and at.y > 32.0) == [0, 0, 1, 1]
  expect numbers(shapes, at => at.y > 64.0 and at.x < 32.0) == [1, 0, 0, 1]
  expect numbers(shapes, at => at.y > 64.0 and at.x > 32.0) == [0, 1, 1, 0]
}

test "the preview shows the painting, and not the answer" {
  game = Game.resume(example().puzzle, drawn(2, "GY G.  .. G.  R. G."))
  shapes = draw(game, :green)
  expect tile_at(shapes, 16.0, 16.0) == ink.of(:lit(:red))
  expect tile_at(shapes, 48.0, 16.0) == ink.of(:lit(:yellow))
  expect tile_at(shapes, 16.0, 48.0) == ink.of(:black)
  expect tile_at(shapes, 48.0, 48.0) == ink.blank
}

test "a count is lit, goes out when it's met, and is white when it's overrun" {
  var game = example()
  expect tile_at(draw(game, :green), 79.0, 16.0) == ink.of(:lit(:red))
  game.paint(cell(:forecaster, 0, 0), :red)
  expect tile_at(draw(game, :green), 79.0, 16.0) is none
  game.paint(cell(:forecaster, 0, 1), :red)
  expect tile_at(draw(game, :green), 79.0, 16.0) == ink.white
  expect numbers(draw(game, :green), at => at.x > 64.0 and at.y < 32.0) == [1, 1, 0, 0]
}

// A shot's 25 pixels, worked out from the scene's letters alone. K is black.
fn plain_shot(letters: Str, removed: u8) -> List<u8> {
  List.filled_by(25, i => {
    [letters[i], letters[25 + i], letters[50 + i]].first_where(letter => letter != removed) else 'K'
  })
}

test "every number that's drawn matches a plain count of the hidden layers" (
  seed: Int,
  removed: Color,
) {
  hidden = scrambled(5, seed)
  letter = "GBRY"[Int(removed)]
  shot = plain_shot(sketch.write(hidden), letter)
  kinds = "GBRYK".bytes.filter(kind => kind != letter)
  shapes = draw(Game(Puzzle(hidden)), removed)
  for line in 0..5 {
    (from, to) = (12.8 * F64(line), 12.8 * F64(line + 1))
    row = List.filled_by(5, along => shot[5 * line + along])
    column = List.filled_by(5, along => shot[5 * along + line])
    expect numbers(shapes, at => from < at.y < to) == kinds.map(kind => row.count(it => it == kind))
    expect numbers(shapes, at => from < at.x < to)
      == kinds.map(kind => column.count(it => it == kind))
  }
}
