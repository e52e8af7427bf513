import ./helpers { cell, drawn, example_scene }

fn counts(scene: Scene, removed: Color, line: Line) -> List<Int> {
  pixels.map(pixel => scene.count(Tally { removed, line, pixel }))
}

test "a line's counts are of green, blue, red, yellow and black" {
  expect counts(example_scene(), :green, :row(0)) == [0, 1, 1, 0, 0]
  expect counts(example_scene(), :green, :row(1)) == [0, 0, 0, 1, 1]
  expect counts(example_scene(), :green, :column(0)) == [0, 1, 0, 0, 1]
  expect counts(example_scene(), :red, :column(0)) == [2, 0, 0, 0, 0]
  expect counts(example_scene(), :red, :column(1)) == [1, 1, 0, 0, 0]
}

test "a pixel that depends on an unpainted cell isn't counted" {
  var scene = example_scene()
  scene.paint(cell(:desk, 0, 0), none)
  expect counts(scene, :green, :row(0)) == [0, 0, 1, 0, 0]
  expect counts(scene, :blue, :row(0)) == [1, 0, 1, 0, 0]
  expect example_scene().is_complete() and not scene.is_complete()
}

test "different scenes can have the same counts" {
  checkered = drawn(2, "GR RG  BB BB  YY YY")
  expect checkered.has_counts_of(drawn(2, "RG GR  BB BB  YY YY"))
  expect not checkered.has_counts_of(drawn(2, "GG RR  BB BB  YY YY"))
  expect not checkered.has_counts_of(drawn(2, "GR GR  BB BB  YY YY"))
}
