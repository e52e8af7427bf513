// Help for a player who's stuck.
import ./deduction { is_answer, next_step, objection, overruns }
import ./game { Cross, Game }
import ./scene { Cell, Line, Tally, counts_grow }
import ./stack { Color }

// Painting the cell `color` would overrun `tally`.
pub data Reason { color: Color, tally: Tally }

// `wipe` is for wrong paint, and `clear` for a wrong cross.
pub type Remedy = wipe | clear | paint(Color)

// Only a hint to paint has reasons.
pub data Hint { cell: Cell, remedy: Remedy, reasons: List<Reason> }

pub fn Hint.applied_to(self, game: Game) -> Game {
  require game.painting.has(@cell.spot)

  var next = copy game
  match @remedy {
    :wipe => next.paint(@cell, none)
    :clear => next.clear_crosses(@cell)
    :paint(color) => next.paint(@cell, color)
  }

  next
}

// What the page says of a reason: its line already shows just as many pixels of that kind as its
// count allows, and painting the cell that color would make it show one more, where there was
// static.
spec fn is_true(reason: Reason, game: Game, cell: Cell) -> Bool {
  require game.painting.has(cell.spot)

  (tally, stack) = (reason.tally, game.painting.stack(cell.spot))
  (tally.line == Line.row(cell.spot.row) or tally.line == Line.column(cell.spot.column))
    and game.painting.count(tally) == game.target(tally)
    and stack.pixel(tally.removed) is none
    and stack.painted(cell.layer, reason.color).pixel(tally.removed) == tally.pixel
}

// Reasoning from a wrong cell could lead anywhere, so a mistake is pointed out first.
pub fn find(game: Game) -> Hint? {
  // There's a hint until the game is solved.
  claim (result is none) == game.is_solved()
  claim terminates
  claim never panics

  // It's to wipe a cell just when there's wrong paint.
  claim if result is some(hint) {
    (hint.remedy == :wipe) == not game.puzzle.hidden.extends(game.painting)
  }

  // Otherwise it's to clear the first blank cell whose true color is crossed out, if there is one.
  claim if result is some(hint) and hint.remedy != :wipe {
    game.painting.cells().first_where(cell => game.is_miscrossed(cell))
      == if hint.remedy == :clear { some(hint.cell) } else { none }
  }

  // A hint to paint has one reason against each of the other three colors, and they're all true.
  claim if result is some(hint) {
    hint.reasons.map(reason => reason.color)
      == if hint.remedy is :paint(own) { Color.all.filter(color => color != own) } else { [] }
  }

  claim if result is some(hint) {
    every reason in hint.reasons { is_true(reason, game, hint.cell) }
  }

  // A hint never wipes a right cell or a given one, and never paints a wrong color.
  claim if result is some(hint) {
    game.painting.has(hint.cell.spot)
      and not game.puzzle.is_given(hint.cell)
      and game.painting.at(hint.cell) != game.puzzle.hidden.at(hint.cell)
      and (hint.remedy == :wipe) != game.is_blank(hint.cell)
      and if hint.remedy is :paint(color) { color == game.puzzle.hidden.at(hint.cell) }
  }

  (painting, hidden) = (game.painting, game.puzzle.hidden)
  mistake = painting.cells().first_where(cell => {
    painting.at(cell) is not none and painting.at(cell) != hidden.at(cell)
  })

  if mistake is some(cell) { return Hint { cell, remedy: :wipe, reasons: [] } }

  prove every cell: Cell {
    not painting.has(cell.spot) or painting.at(cell) is none or painting.at(cell) == hidden.at(cell)
  }

  miscrossed = painting.cells().first_where(cell => {
    game.is_blank(cell)
      and hidden.at(cell) is some(color)
      and game.crosses.has(Cross { cell, color })
  })

  if miscrossed is some(cell) { return Hint { cell, remedy: :clear, reasons: [] } }

  prove is_answer(hidden, painting, hidden)
  step = try next_step(painting, hidden)
  reasons = Color.all.filter_map(color => {
    Reason { color, tally: try objection(painting, hidden, step.cell, color) }
  })

  prove every reason in reasons {
    overruns(painting, hidden, step.cell, reason.color, reason.tally)
  }

  prove every reason in reasons { is_true(reason, game, step.cell) } by {
    counts_grow(hidden, painting, reason.tally, painting.size())
  }

  Hint { cell: step.cell, remedy: :paint(step.color), reasons }
}

// The most hints that a cell can still take: one to wipe it, one to clear it and one to paint it.
spec fn hints_left(game: Game, cell: Cell) -> Int {
  claim 0 <= result <= 3

  if not game.painting.has(cell.spot) or game.painting.at(cell) == game.puzzle.hidden.at(cell) {
    return 0
  }

  if not game.is_blank(cell) { 3 } else if game.is_miscrossed(cell) { 2 } else { 1 }
}

// Following the hints solves the show, whatever has been painted and crossed out. There's one until
// it's solved, and each lowers a number that can't go below 0.
pub proof fn hints_solve(game: Game) {
  spec cells = game.painting.cells()
  claim if find(game) is some(hint) {
    next = hint.applied_to(game)
    next.puzzle == game.puzzle
      and 0 <= cells.sum(cell => hints_left(next, cell)) < cells.sum(cell => hints_left(game, cell))
  } else {
    game.is_solved()
  }

  if find(game) is some(hint) {
    fewer_are_left(game, hint.applied_to(game), cells, hint.cell)
  }
}

proof fn fewer_are_left(game: Game, next: Game, cells: [Cell], mended: Cell) {
  require every cell: Cell { hints_left(next, cell) <= hints_left(game, cell) }
  require hints_left(next, mended) < hints_left(game, mended)

  spec before = cells.sum(cell => hints_left(game, cell))
  spec after = cells.sum(cell => hints_left(next, cell))
  claim 0 <= after <= before
  claim if cells.has(mended) { after < before }

  if cells.size > 0 { fewer_are_left(game, next, cells[..cells.size - 1], mended) }
}
