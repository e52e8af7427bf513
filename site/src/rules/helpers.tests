import ./scene { Cell, Scene, Spot }
import ./sketch
import ./stack { Color, Layer }

pub fn cell(layer: Layer, row: Int, column: Int) -> Cell {
  Cell { layer, spot: Spot { row, column } }
}

pub fn drawn(size: Size, text: Str) -> Scene {
  sketch.read(size, text) else panic("the test's scene is misdrawn")
}

// A complete scene, whose cells repeat these colors.
pub fn patterned(size: Size, colors: [Color]) -> Scene {
  var scene = Scene.blank(size)
  for i, place in scene.cells() {
    scene.paint(place, if colors.is_empty() { :green } else { colors[i % colors.size] })
  }

  scene
}
