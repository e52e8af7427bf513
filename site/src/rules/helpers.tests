import random
import ./scene { Cell, Scene, Spot }
import ./sketch
import ./stack { Color, Layer }

pub fn cell(layer: Layer, row: Int, column: Int) -> Cell {
  Cell { layer, spot: Spot { row, column } }
}

pub fn drawn(size: Size, text: Str) -> Scene {
  sketch.read(size, text) else panic("the test's scene is misdrawn")
}

// A complete scene of noise, which is the hardest kind to solve.
pub fn scrambled(size: Size, seed: Int) -> Scene {
  var rng = random.new(seed), scene = Scene.blank(size)
  for place in scene.cells() { scene.paint(place, rng.choice(Color.all)) }
  scene
}
