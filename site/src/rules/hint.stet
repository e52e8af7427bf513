// Help for a player who's stuck.
import ./deduction { is_answer, next_step, objection, overruns }
import ./game { Game }
import ./scene { Cell, Line, Tally, counts_grow }
import ./stack { Color }

// Painting the cell `color` would overrun `tally`.
pub data Reason { color: Color, tally: Tally }

// A hint to wipe a cell has no color and no reasons.
pub data Hint { cell: Cell, color: Color?, reasons: List<Reason> }

// What the page says of a reason: its line already shows just as many pixels of that kind as its
// count allows, and painting the cell that color would make it show one more, where there was
// static.
spec fn is_true(reason: Reason, game: Game, cell: Cell) -> Bool {
  require game.painting.has(cell.spot)

  (tally, stack) = (reason.tally, game.painting.stack(cell.spot))
  (tally.line == Line.row(cell.spot.row) or tally.line == Line.column(cell.spot.column))
    and game.painting.count(tally) == game.target(tally)
    and stack.pixel(tally.removed) is none
    and stack.painted(cell.layer, reason.color).pixel(tally.removed) == tally.pixel
}

// Reasoning from a wrong cell could lead anywhere, so a mistake is pointed out first.
pub fn find(game: Game) -> Hint? {
  // There's a hint until the game is solved.
  claim (result is none) == game.is_solved()
  claim terminates
  claim never panics

  // It's to wipe a cell just when there's a mistake, and otherwise to paint one.
  claim if result is some(hint) {
    (hint.color is none) == not game.puzzle.hidden.extends(game.painting)
  }

  // A hint to paint has one reason against each of the other three colors, and they're all true.
  claim if result is some(hint) {
    hint.reasons.map(reason => reason.color)
      == if hint.color is none { [] } else { Color.all.filter(color => color != hint.color) }
  }

  claim if result is some(hint) {
    every reason in hint.reasons { is_true(reason, game, hint.cell) }
  }

  // A hint never wipes a right cell or a given one, and never paints a wrong color.
  claim if result is some(hint) {
    game.painting.has(hint.cell.spot)
      and not game.puzzle.is_given(hint.cell)
      and game.painting.at(hint.cell) != game.puzzle.hidden.at(hint.cell)
      and hint.color != game.painting.at(hint.cell)
      and (hint.color is none or hint.color == game.puzzle.hidden.at(hint.cell))
  }

  (painting, hidden) = (game.painting, game.puzzle.hidden)
  mistake = painting.cells().first_where(cell => {
    painting.at(cell) is not none and painting.at(cell) != hidden.at(cell)
  })

  if mistake is some(cell) { return Hint { cell, color: none, reasons: [] } }

  prove every cell: Cell {
    not painting.has(cell.spot) or painting.at(cell) is none or painting.at(cell) == hidden.at(cell)
  }

  prove is_answer(hidden, painting, hidden)
  step = try next_step(painting, hidden)
  reasons = Color.all.filter_map(color => {
    Reason { color, tally: try objection(painting, hidden, step.cell, color) }
  })

  prove every reason in reasons {
    overruns(painting, hidden, step.cell, reason.color, reason.tally)
  }

  prove every reason in reasons { is_true(reason, game, step.cell) } by {
    counts_grow(hidden, painting, reason.tally, painting.size())
  }

  Hint { cell: step.cell, color: step.color, reasons }
}
