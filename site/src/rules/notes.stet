// Crosses as text, which is how they're saved. Each cell is a hexadecimal digit, with a bit for
// each color, and the cells are in the same order as a sketch's. With no crosses, the text is
// empty.
import ./game { Cross, Game }
import ./scene { Cell, Scene }
import ./stack { Color }

const digits = "0123456789abcdef"

table bit(color: Color) -> Int {
  :green  => 1
  :blue   => 2
  :red    => 4
  :yellow => 8
}

fn digit(crosses: Set<Cross>, cell: Cell) -> u8 {
  var bits = 0
  for color in Color.all {
    if crosses.has(Cross { cell, color }) { bits += bit(color) }
  }

  digits[bits]
}

pub fn write(game: Game) -> Text {
  var text = ""
  if game.crosses.is_empty() { return text }
  for cell in game.painting.cells() { text.push(digit(game.crosses, cell)) }
  text
}

// There are no crosses unless the text has exactly one digit for each of the scene's cells.
pub fn read(scene: Scene, text: Str) -> Set<Cross> {
  var crosses = Set<Cross>()
  cells = scene.cells()
  if text.size != cells.size { return crosses }

  for i, cell in cells {
    bits = text[i].to_digit(16) else return Set()
    for color in Color.all {
      if (bits & bit(color)) != 0 { crosses.add(Cross { cell, color }) }
    }
  }

  crosses
}
