// The one piece of reasoning that every puzzle yields to. When a line of a shot already shows all
// of its count of a color, no other pixel on it can turn that color. If that rules out three colors
// for a cell, the cell has the fourth.
//
// These functions are given the hidden scene, but read only its counts, as a player would.
import ./scene { Cell, Line, Scene, Spot, Tally, counts_grow }
import ./stack { Color }

pub data Step { cell: Cell, color: Color }

// Whether `answer` is a way to finish `known` that has all of the counts of `hidden`.
pub spec fn is_answer(answer: Scene, known: Scene, hidden: Scene) -> Bool {
  answer.extends(known)
    and answer.size() == hidden.size()
    and (every spot: Spot { not answer.has(spot) or answer.stack(spot).is_complete() })
    and every tally: Tally {
      not answer.has_line(tally.line) or answer.count(tally) == hidden.count(tally)
    }
}

// Whether painting the cell this color would add to a count that's already full.
pub spec fn overruns(known: Scene, hidden: Scene, cell: Cell, color: Color, tally: Tally) -> Bool {
  known.size() == hidden.size()
    and raises(known, cell, color, tally)
    and known.count(tally) >= hidden.count(tally)
}

pub spec fn is_ruled_out(known: Scene, hidden: Scene, cell: Cell, color: Color) -> Bool {
  any tally: Tally { overruns(known, hidden, cell, color, tally) }
}

// Whether the counts leave the cell just this color.
pub spec fn is_forced(known: Scene, hidden: Scene, cell: Cell, color: Color) -> Bool {
  opaque
  every other: Color { is_ruled_out(known, hidden, cell, other) == (other != color) }
}

// Whether the counts leave no blank cell just one color.
pub spec fn is_stuck(known: Scene, hidden: Scene) -> Bool {
  every cell: Cell {
    not known.has(cell.spot)
      or known.at(cell) is not none
      or every color: Color { not is_forced(known, hidden, cell, color) }
  }
}

// Finds a count that's already full, and that painting this blank cell would add to.
pub fn objection(known: Scene, hidden: Scene, cell: Cell, color: Color) -> Tally? {
  require known.size() == hidden.size() and known.has(cell.spot)
  claim (result is not none) == is_ruled_out(known, hidden, cell, color)
  claim if result is some(tally) { overruns(known, hidden, cell, color, tally) }
  claim every answer: Scene {
    if result is not none and is_answer(answer, known, hidden) { answer.at(cell) != color }
  }

  for tally in tallies_raised(known, cell, color) {
    if known.count(tally) >= hidden.count(tally) {
      prove every answer: Scene {
        if is_answer(answer, known, hidden) { answer.at(cell) != color }
      } by {
        full_count_rules_out(answer, known, hidden, cell, color, tally)
      }

      return tally
    }
  }

  none
}

// The counts that would go up by one if this blank cell were painted.
pub fn tallies_raised(known: Scene, cell: Cell, color: Color) -> List<Tally> {
  require known.has(cell.spot)
  claim every tally: Tally { result.has(tally) == raises(known, cell, color, tally) }

  before = known.stack(cell.spot)
  after = before.painted(cell.layer, color)
  var tallies = List<Tally>()
  for removed in Color.all {
    if before.pixel(removed) is none and after.pixel(removed) is some(pixel) {
      tallies.push(Tally { removed, line: :row(cell.spot.row), pixel })
      tallies.push(Tally { removed, line: :column(cell.spot.column), pixel })
    }
  }

  tallies
}

pub spec fn raises(known: Scene, cell: Cell, color: Color, tally: Tally) -> Bool {
  known.has(cell.spot)
    and (tally.line == Line.row(cell.spot.row) or tally.line == Line.column(cell.spot.column))
    and known.stack(cell.spot).pixel(tally.removed) is none
    and known.stack(cell.spot).painted(cell.layer, color).pixel(tally.removed) == tally.pixel
}

// The color of a cell, if there's an objection to each of the other three.
pub fn forced_color(known: Scene, hidden: Scene, cell: Cell) -> Color? {
  require known.size() == hidden.size() and known.has(cell.spot)
  claim every color: Color { (result == color) == is_forced(known, hidden, cell, color) }
  claim every answer: Scene {
    if result is not none and is_answer(answer, known, hidden) { answer.at(cell) == result }
  }

  var left: Color? = none
  for color in Color.all {
    if objection(known, hidden, cell, color) is not none { continue }
    if left is not none { return none }
    left = color
  }

  left
}

// Finds a blank cell whose color is forced, trying the front layer first.
pub fn next_step(known: Scene, hidden: Scene) -> Step? {
  require known.size() == hidden.size()
  claim (result is none) == is_stuck(known, hidden)
  claim if result is some(step) { is_forced(known, hidden, step.cell, step.color) }
  claim if result is some(step) {
    known.has(step.cell.spot) and known.at(step.cell) is none and every answer: Scene {
      if is_answer(answer, known, hidden) { answer.at(step.cell) == step.color }
    }
  }

  cells = known.cells()
  for i, cell in cells {
    invariant every tried in cells[..i] {
      known.at(tried) is not none
        or every color: Color { not is_forced(known, hidden, tried, color) }
    }

    if known.at(cell) is none and forced_color(known, hidden, cell) is some(color) {
      return Step { cell, color }
    }
  }

  none
}

proof fn full_count_rules_out(
  answer: Scene,
  known: Scene,
  hidden: Scene,
  cell: Cell,
  color: Color,
  tally: Tally,
) {
  require known.size() == hidden.size() and raises(known, cell, color, tally)
  require known.count(tally) >= hidden.count(tally)
  claim if is_answer(answer, known, hidden) { answer.at(cell) != color }

  if is_answer(answer, known, hidden) and answer.at(cell) == color {
    along = if tally.line is :row(_) { cell.spot.column } else { cell.spot.row }
    prove answer.shows(tally, along) and not known.shows(tally, along)
    counts_grow(answer, known, tally, known.size())
  }
}

// A step that's open stays open as other cells are painted, so long as they're right. That's why
// the order in which a player works can't lead to a dead end.
pub proof fn stays_forced(known: Scene, fuller: Scene, hidden: Scene, cell: Cell, color: Color) {
  require hidden.is_complete() and hidden.extends(fuller) and fuller.extends(known)
  require fuller.has(cell.spot) and fuller.at(cell) is none and hidden.at(cell) == color
  require is_forced(known, hidden, cell, color)
  claim is_forced(fuller, hidden, cell, color)

  prove every tally: Tally { not overruns(fuller, hidden, cell, color, tally) } by {
    if overruns(fuller, hidden, cell, color, tally) {
      full_count_rules_out(hidden, fuller, hidden, cell, color, tally)
    }
  }

  prove every other: Color {
    if is_ruled_out(known, hidden, cell, other) { is_ruled_out(fuller, hidden, cell, other) }
  } by {
    prove every tally: Tally {
      if overruns(known, hidden, cell, other, tally) {
        overruns(fuller, hidden, cell, other, tally)
      }
    } by {
      still_overruns(known, fuller, hidden, cell, other, tally)
    }
  }
}

proof fn still_overruns(
  known: Scene,
  fuller: Scene,
  hidden: Scene,
  cell: Cell,
  color: Color,
  tally: Tally,
) {
  require fuller.extends(known) and fuller.has(cell.spot) and fuller.at(cell) is none
  require overruns(known, hidden, cell, color, tally)
  claim overruns(fuller, hidden, cell, color, tally)

  counts_grow(fuller, known, tally, known.size())
}
