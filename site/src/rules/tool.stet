// What a stroke does to the cells that it passes.
import ./game { Cross, Game }
import ./scene { Cell, Tally }
import ./stack { Color }

// `pencil` becomes `cross` or `uncross` at the first blank cell that it meets.
pub type Tool = paint(Color?) | pencil(Color) | cross(Color) | uncross(Color) | clear

// The eraser is none.
pub table of(brush: Color?, is_pencil_on: Bool) -> Tool {
  _           | false => :paint(brush)
  some(color) | true  => :pencil(color)
  none        | true  => :clear
}

claim every brush: Color? { of(brush, true) is not :paint(_) }

// Carries a stroke on over these cells, as far as the one that solves the show.
pub fn Tool.apply(edit self, edit game: Game, cells: [Cell]) {
  require every cell in cells { game.painting.has(cell.spot) }
  claim identical(game.puzzle, old game.puzzle)

  // A solved show is locked.
  claim if (old game).is_solved() { identical(game.painting, old game.painting) }

  // The pencil never paints, and paint never changes a cross.
  claim if old self is :paint(_) {
    identical(game.crosses, old game.crosses)
  } else {
    identical(game.painting, old game.painting)
  }

  // Crossing out changes no count, and doesn't solve or unsolve the show.
  claim if old self is not :paint(_) {
    game.is_solved() == (old game).is_solved() and every tally: Tally {
      not game.painting.has_line(tally.line) or game.standing(tally) == (old game).standing(tally)
    }
  }

  // The first blank cell decides the stroke, and nothing changes it after that.
  claim self
    == if old self is :pencil(color)
        and cells.first_where(cell => (old game).is_blank(cell)) is some(cell) {
          if (old game).crosses.has(Cross { cell, color }) {
            :uncross(color)
          } else {
            :cross(color)
          }
        } else {
          old self
        }

  // It does the same to every blank cell that it passes, and to no other.
  claim every cross: Cross {
    is_passed = cells.has(cross.cell) and (old game).is_blank(cross.cell)
    game.crosses.has(cross)
      == if is_passed and self == Tool.cross(cross.color) {
        true
      } else if is_passed and (self == Tool.uncross(cross.color) or self == Tool.clear) {
        false
      } else {
        (old game).crosses.has(cross)
      }
  }

  if self is :pencil(color) {
    cell = cells.first_where(cell => game.is_blank(cell)) else return
    self = if game.crosses.has(Cross { cell, color }) { :uncross(color) } else { :cross(color) }
  }

  for cell in cells {
    match self {
      :paint(color) => if not game.is_solved() { game.paint(cell, color) }
      :cross(color) => game.set_cross(Cross { cell, color }, true)
      :uncross(color) => game.set_cross(Cross { cell, color }, false)
      :clear => game.clear_crosses(cell)
      :pencil(_) => panic("the stroke has been decided")
    }
  }
}
