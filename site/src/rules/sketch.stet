// Scenes as text, which is how the shows are drawn and how paintings are saved. Each cell is the
// first letter of its color, or a dot if it's unpainted. The forecaster's rows come first, then the
// desk's, and then the map's. Spaces are ignored.
import ./scene { Scene }
import ./stack { Color, Layer }

table letter(color: Color?) -> Char {
  some(:green)  => 'G'
  some(:blue)   => 'B'
  some(:red)    => 'R'
  some(:yellow) => 'Y'
  none          => '.'
}

pub fn write(scene: Scene) -> Text {
  var text = ""
  for cell in scene.cells() { text.push_char(letter(scene.at(cell))) }
  text
}

// Returns none unless the text is exactly a scene of this size.
pub fn read(size: Size, text: Str) -> Scene? {
  var scene = Scene.blank(size)
  cells = scene.cells()
  letters = text.replace(" ", "")
  if letters.size != cells.size { return none }

  for i, cell in cells {
    found = Char(letters[i])
    color = Color.all.first_where(color => letter(color) == found)
    if letter(color) != found { return none }
    scene.paint(cell, color)
  }

  scene
}
