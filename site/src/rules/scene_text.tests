import ./helpers { cell, scrambled }

test "the layers are read from front to back, and each in reading order" {
  scene = read(2, "GB RY  .. ..  .. Y.") else panic("it should be read")
  expect scene.at(cell(:forecaster, 0, 1)) == Color.blue
  expect scene.at(cell(:forecaster, 1, 0)) == Color.red
  expect scene.at(cell(:desk, 0, 0)) is none
  expect scene.at(cell(:map, 1, 0)) == Color.yellow
  expect write(scene) == "GBRY......Y."
}

test "text that isn't a scene of that size is refused" {
  expect read(1, each("", "GG", "GGGG", "GGX", "Gé")) is none
}

test "what's written reads back" (seed: Int) {
  size = each(1, 3, 7)
  scene = scrambled(size, seed)
  expect read(size, write(scene)) == scene
}
