// Crosses as text, which is how they're saved. Each cell is a hexadecimal digit, with a bit for
// each color, and the cells are in the same order as in scene_text.stet. With no crosses, the text
// is empty.
import ./game { Cross, Game }
import ./scene { Cell, Scene }
import ./stack { Color }

const digits = "0123456789abcdef"

table bit(color: Color) -> Int {
  :green  => 1
  :blue   => 2
  :red    => 4
  :yellow => 8
}

fn has_bit(bits: Int, color: Color) -> Bool { (bits & bit(color)) != 0 }

fn digit(crosses: Set<Cross>, cell: Cell) -> u8 {
  claim result.to_digit(16) is some(found)
    and every color: Color { has_bit(found, color) == crosses.has(Cross { cell, color }) }

  var bits = 0
  for color in Color.all {
    if crosses.has(Cross { cell, color }) { bits += bit(color) }
  }

  digits[bits]
}

// Whether the text is just the digits of these crosses, in order.
spec fn spells(text: Str, scene: Scene, crosses: Set<Cross>) -> Bool {
  text.size == scene.cells().size
    and every i, cell in scene.cells() { text[i] == digit(crosses, cell) }
}

pub fn write(game: Game) -> Text {
  claim if game.crosses.is_empty() {
    result.is_empty()
  } else {
    spells(result, game.painting, game.crosses)
  }

  var text = ""
  if game.crosses.is_empty() { return text }
  for cell in game.painting.cells() { text.push(digit(game.crosses, cell)) }
  text
}

// There are no crosses unless the text has exactly one digit for each of the scene's cells.
pub fn read(scene: Scene, text: Str) -> Set<Cross> {
  claim if text.size != scene.cells().size { result.is_empty() }
  claim every written: Set<Cross> {
    if spells(text, scene, written) {
      every cross: Cross {
        result.has(cross) == (written.has(cross) and scene.has(cross.cell.spot))
      }
    }
  }

  var crosses = Set<Cross>()
  cells = scene.cells()
  if text.size != cells.size { return crosses }

  for i, cell in cells {
    invariant every written: Set<Cross> {
      if spells(text, scene, written) {
        every cross: Cross {
          crosses.has(cross) == (written.has(cross) and cells[..i].has(cross.cell))
        }
      }
    }

    bits = text[i].to_digit(16) else return Set()
    add_bits(edit crosses, cell, bits)
  }

  crosses
}

fn add_bits(edit crosses: Set<Cross>, cell: Cell, bits: Int) {
  claim every cross: Cross {
    crosses.has(cross)
      == ((old crosses).has(cross) or (cross.cell == cell and has_bit(bits, cross.color)))
  }

  for color in Color.all {
    if has_bit(bits, color) { crosses.add(Cross { cell, color }) }
  }
}

pub proof fn reads_back(game: Game, scene: Scene) {
  require scene.size() == game.painting.size()
  claim every cross: Cross {
    read(scene, write(game)).has(cross) == game.crosses.has(cross)
  }
}
