import ../rules/helpers { example_scene, scrambled }
import ../rules/scene_text
import ../test_helpers/plain

// How many stretches the line of sight has, and where it stops.
fn sight(removed: Color, row: Int, column: Int) -> (Int, Point?) {
  shapes = draw(example_scene(), removed, 1.0, Spot { row, column })
  var stop: Point? = none
  for shape in shapes {
    if shape is :tile(area, _, fill) and fill == ink.white { stop = area.center() }
  }

  (shapes.count(shape => shape is :beam(_, _, _)), stop)
}

fn is_on(point: Point?, layer: Layer, row: Int, column: Int) -> Bool {
  found = point else return false
  corners = Angle { size: 2, spread: 1.0 }.corners(Cell { layer, spot: Spot { row, column } })
  corners[0].x < found.x < corners[2].x and corners[1].y < found.y < corners[3].y
}

test "the line of sight stops at the first cell that isn't removed" {
  expect sight(:green, 0, 1).0 == 1 and is_on(sight(:green, 0, 1).1, :forecaster, 0, 1)
  expect sight(:green, 1, 1).0 == 2 and is_on(sight(:green, 1, 1).1, :desk, 1, 1)
  expect sight(:green, 0, 0).0 == 3 and is_on(sight(:green, 0, 0).1, :map, 0, 0)
  expect sight(:green, 1, 0) == (4, none)
}

test "the face is on its cell, and vanishes with it" {
  face = [Spot { row: 0, column: 1 }]
  expect draw_face(example_scene(), :green, 0.0, face)
    == [:symbol(smile, Area { x: 50.0, y: 0.0, width: 50.0, height: 50.0 }, ink.dark)]
  expect draw_face(example_scene(), :red, 0.0, face).is_empty()
}

test "once the layers close, each pixel is the frontmost color that's left" (
  seed: Int,
  removed: Color,
) {
  scene = scrambled(4, seed)
  var seen = List.filled(16, Text("#000000"))
  for shape in draw(scene, removed, 0.0, none) {
    if shape is :polygon(corners, fill, _) and fill.size == 7 {
      row = ((corners[0].y + corners[2].y) / 50.0).floor().to_int_clamped(0, 3)
      column = ((corners[0].x + corners[2].x) / 50.0).floor().to_int_clamped(0, 3)
      seen[4 * row + column] = fill
    }
  }

  shot = plain.shot(scene_text.write(scene), "GBRY"[Int(removed)])
  for i, letter in shot { expect seen[i] == ink.of(plain.pixel_named(letter)) }
}

test "each cell of the map that's left has its own color's symbol" {
  outlines = draw(example_scene(), :green, 0.0, none).filter_map(shape => match shape {
    :symbol(outline, _, _) => some(outline)
    else => none
  })

  expect outlines == [Color.blue, :yellow, :red].map(color => Text(ink.symbol(:lit(color))))
}
