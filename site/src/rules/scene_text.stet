// Scenes as text, which is how the shows are drawn and how paintings are saved. Each cell is the
// first letter of its color, or a dot if it's unpainted. The forecaster's rows come first, then the
// desk's, and then the map's. Spaces are ignored.
import ./scene { Scene, is_same }
import ./stack { Color, Layer }

table letter(color: Color?) -> Char {
  some(:green)  => 'G'
  some(:blue)   => 'B'
  some(:red)    => 'R'
  some(:yellow) => 'Y'
  none          => '.'
}

// Whether these are just the scene's letters, in order.
spec fn spells(letters: Str, scene: Scene) -> Bool {
  letters.size == scene.cells().size
    and every i, cell in scene.cells() { Char(letters[i]) == letter(scene.at(cell)) }
}

pub fn write(scene: Scene) -> Text {
  claim spells(result, scene)

  var text = ""
  for cell in scene.cells() { text.push_char(letter(scene.at(cell))) }
  text
}

// Returns none unless the text is exactly a scene of this size.
pub fn read(size: Size, text: Str) -> Scene? {
  claim if result is some(found) { found.size() == size }
  claim every written: Scene {
    if written.size() == size and spells(text.replace(" ", ""), written) {
      result is some(found) and is_same(found, written)
    }
  }

  var scene = Scene.blank(size)
  cells = scene.cells()
  letters = text.replace(" ", "")
  if letters.size != cells.size { return none }

  for i, cell in cells {
    invariant every written: Scene {
      if written.size() == size and spells(letters, written) {
        every done in cells[..i] { scene.at(done) == written.at(done) }
      }
    }

    found = Char(letters[i])
    color = Color.all.first_where(color => letter(color) == found)
    if letter(color) != found { return none }
    scene.paint(cell, color)
  }

  scene
}

pub proof fn reads_back(scene: Scene) {
  claim read(scene.size(), write(scene)) is some(found) and is_same(found, scene)
}
