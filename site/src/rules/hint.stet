// Help for a player who's stuck.
import ./deduction { is_answer, next_step, objection }
import ./game { Game }
import ./scene { Cell, Tally }
import ./stack { Color }

// Painting the cell `color` would overrun `tally`.
pub data Reason { color: Color, tally: Tally }

// A hint to wipe a cell has no color and no reasons.
pub data Hint { cell: Cell, color: Color?, reasons: List<Reason> }

// Reasoning from a wrong cell could lead anywhere, so a mistake is pointed out first.
pub fn find(game: Game) -> Hint? {
  // A hint never wipes a right cell or a given one, and never paints a wrong color.
  claim if result is some(hint) {
    game.painting.has(hint.cell.spot)
      and not game.puzzle.is_given(hint.cell)
      and game.painting.at(hint.cell) != game.puzzle.hidden.at(hint.cell)
      and hint.color != game.painting.at(hint.cell)
      and (hint.color is none or hint.color == game.puzzle.hidden.at(hint.cell))
  }

  (painting, hidden) = (game.painting, game.puzzle.hidden)
  mistake = painting.cells().first_where(cell => {
    painting.at(cell) is not none and painting.at(cell) != hidden.at(cell)
  })

  if mistake is some(cell) { return Hint { cell, color: none, reasons: [] } }

  prove every cell: Cell {
    not painting.has(cell.spot) or painting.at(cell) is none or painting.at(cell) == hidden.at(cell)
  }

  prove is_answer(hidden, painting, hidden)
  step = try next_step(painting, hidden)
  reasons = Color.all.filter_map(color => {
    Reason { color, tally: try objection(painting, hidden, step.cell, color) }
  })

  Hint { cell: step.cell, color: step.color, reasons }
}
