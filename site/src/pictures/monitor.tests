import ../rules/helpers { cell, crossed_at_random, drawn, example_game, scrambled, under_way }
import ../rules/puzzle { Puzzle }
import ../rules/scene_text
import ../test_helpers/plain

// The numbers whose middles pass the test, in reading order.
fn numbers(shapes: [Shape], is_wanted: fn(Point) -> Bool) -> List<Int> {
  var found = List<(Int, Int, Int)>()
  for shape in shapes {
    if shape is :number(value, area, _) and is_wanted(area.center()) {
      found.push((area.y.to_int_clamped(0, 100), area.x.to_int_clamped(0, 100), value))
    }
  }

  found.sorted().map(entry => entry.2)
}

// The color of the last opaque tile that covers this point.
fn tile_at(shapes: [Shape], x: F64, y: F64) -> Text? {
  var found: Text? = none
  for shape in shapes {
    if shape is :tile(area, _, fill) and fill.size == 7 {
      if covers(area, Point { x, y }) { found = fill }
    }
  }

  found
}

test "the rows' counts are on the right, and the columns' are below" {
  shapes = draw(example_game(), :green)

  // The lanes are blue, red, yellow and black.
  expect numbers(shapes, at => at.x > 64.0 and at.y < 32.0) == [1, 1, 0, 0]
  expect numbers(shapes, at => at.x > 64.0 and at.y > 32.0) == [0, 0, 1, 1]
  expect numbers(shapes, at => at.y > 64.0 and at.x < 32.0) == [1, 0, 0, 1]
  expect numbers(shapes, at => at.y > 64.0 and at.x > 32.0) == [0, 1, 1, 0]
}

test "the preview shows the painting, and not the answer" {
  game = Game.resume(example_game().puzzle, drawn(2, "GY G.  .. G.  R. G."))
  shapes = draw(game, :green)
  expect tile_at(shapes, 16.0, 16.0) == ink.of(:lit(:red))
  expect tile_at(shapes, 48.0, 16.0) == ink.of(:lit(:yellow))
  expect tile_at(shapes, 16.0, 48.0) == ink.of(:black)
  expect tile_at(shapes, 48.0, 48.0) == ink.blank
}

test "a count is lit, goes out when it's met, and is white when it's overrun" {
  var game = example_game()
  expect tile_at(draw(game, :green), 79.0, 16.0) == ink.of(:lit(:red))
  game.paint(cell(:forecaster, 0, 0), :red)
  expect tile_at(draw(game, :green), 79.0, 16.0) is none
  game.paint(cell(:forecaster, 0, 1), :red)
  expect tile_at(draw(game, :green), 79.0, 16.0) == ink.white
  expect numbers(draw(game, :green), at => at.x > 64.0 and at.y < 32.0) == [1, 1, 0, 0]
}

test "every number that's drawn matches a plain count of the hidden layers" (
  seed: Int,
  removed: Color,
) {
  hidden = scrambled(5, seed)
  letter = "GBRY"[Int(removed)]
  shot = plain.shot(scene_text.write(hidden), letter)
  kinds = plain.kinds(letter)
  shapes = draw(Game(Puzzle(hidden)), removed)
  for line in 0..5 {
    (from, to) = (12.8 * F64(line), 12.8 * F64(line + 1))
    row = List.filled_by(5, along => shot[5 * line + along])
    column = List.filled_by(5, along => shot[5 * along + line])
    expect numbers(shapes, at => from < at.y < to) == kinds.map(kind => row.count(it => it == kind))
    expect numbers(shapes, at => from < at.x < to)
      == kinds.map(kind => column.count(it => it == kind))
  }
}

type ShowSize = Int where 3 <= it <= 7

fn covers(area: Area, point: Point) -> Bool {
  area.x < point.x < area.x + area.width and area.y < point.y < area.y + area.height
}

// The outline and ink of each symbol at this point.
fn symbols_at(shapes: [Shape], point: Point) -> List<(Text, Text)> {
  shapes.filter_map(shape => match shape {
    :symbol(outline, area, fill) if covers(area, point) => some((outline, fill))
    else => none
  })
}

// The color of each tile at this point, however faint it is.
fn tints_at(shapes: [Shape], point: Point) -> List<Text> {
  shapes.filter_map(shape => match shape {
    :tile(area, _, fill) if covers(area, point) => some(Text(fill[..7]))
    else => none
  })
}

// Whether an ink is at least a third opaque.
fn is_readable(fill: Str) -> Bool { fill.size == 7 or fill[7..] >= "55" }

// The value and color of each number that can be read at this point.
fn numbers_at(shapes: [Shape], point: Point) -> List<(Int, Text)> {
  shapes.filter_map(shape => match shape {
    :number(value, area, fill) if covers(area, point) and is_readable(fill) =>
      some((value, Text(fill[..7])))
    else => none
  })
}

test "every count has the symbol and color of what it counts, and shows whether it's met" (
  seed: Int,
  size: ShowSize,
  removed: Color,
) {
  hidden = scrambled(size, seed)
  game = under_way(hidden, seed)
  shapes = draw(game, removed)
  letter = "GBRY"[Int(removed)]
  for lane, kind in plain.kinds(letter) {
    pixel = plain.pixel_named(kind)
    across = 70.25 + 8.5 * F64(lane)
    expect symbols_at(shapes, Point { x: across, y: across })
      == [(ink.symbol(pixel), ink.legible(pixel))]

    // Between its counts, a lane is tinted with its color.
    for gap in [Point { x: across, y: 65.0 }, Point { x: 65.0, y: across }] {
      expect tints_at(shapes, gap) == [ink.legible(pixel)]
    }

    targets = plain.counts(plain.shot(scene_text.write(hidden), letter), size, kind)
    showing = plain.counts(plain.shot(scene_text.write(game.painting), letter), size, kind)
    for line, target in targets {
      along = (F64(line % size) + 0.5) * 64.0 / F64(size)
      at = if line < size { Point { x: across, y: along } } else { Point { x: along, y: across } }
      (digit, tile) = (numbers_at(shapes, at), tile_at(shapes, at.x, at.y))
      if showing[line] < target {
        expect digit == [(target, ink.dark)] and tile == ink.legible(pixel)
      } else if showing[line] == target {
        expect digit == [(target, ink.legible(pixel))] and tile is none
      } else {
        expect digit == [(target, ink.alarm)] and tile == ink.white
      }
    }
  }
}

test "every pixel of a preview has the color and symbol that the painting gives it" (
  seed: Int,
  size: ShowSize,
  removed: Color,
) {
  game = under_way(scrambled(size, seed), seed)
  shapes = draw(game, removed)
  pitch = 64.0 / F64(size)
  for i, letter in plain.shot(scene_text.write(game.painting), "GBRY"[Int(removed)]) {
    at = Point { x: (F64(i % size) + 0.5) * pitch, y: (F64(i / size) + 0.5) * pitch }
    (symbols, tile) = (symbols_at(shapes, at), tile_at(shapes, at.x, at.y))
    if letter == '.' {
      expect tile == ink.blank and symbols.is_empty()
    } else {
      pixel = plain.pixel_named(letter)
      expect tile == ink.of(pixel)
      expect symbols == [(ink.symbol(pixel), if letter == 'K' { ink.blank } else { ink.shade })]
    }
  }
}

test "a reason's ring is around its own count" (size: ShowSize, removed: Color, number: u8) {
  line = Int(number) % size
  along = (F64(line) + 0.5) * 64.0 / F64(size)
  for lane, kind in plain.kinds("GBRY"[Int(removed)]) {
    across = 70.25 + 8.5 * F64(lane)
    reasons = [Line.row(line), :column(line)].map(it => {
      Reason { color: :red, tally: Tally { removed, line: it, pixel: plain.pixel_named(kind) } }
    })

    [:frame(by_row, _, _, _), :frame(by_column, _, _, _)] =
      draw_reasons(size, removed, reasons) else panic("there should be two rings")
    expect covers(by_row, Point { x: across, y: along })
    expect covers(by_column, Point { x: along, y: across })
    expect Color.all.all(other => other == removed or draw_reasons(size, other, reasons).is_empty())
  }
}

test "a shot is the same whatever is crossed out" (seed: Int, removed: Color) {
  game = under_way(scrambled(3, seed), seed)
  expect draw(crossed_at_random(game, seed), removed) == draw(game, removed)
}
