// The one piece of reasoning that every puzzle yields to. When a line of a shot already shows all
// of its count of a color, no other pixel on it can turn that color. If that rules out three colors
// for a cell, the cell has the fourth.
//
// These functions are given the hidden scene, but read only its counts, as a player would.
import ./scene { Cell, Line, Scene, Spot, Tally, counts_grow }
import ./stack { Color }

pub data Step { cell: Cell, color: Color }

// Whether `answer` is a way to finish `known` that has all of the counts of `hidden`.
pub spec fn is_answer(answer: Scene, known: Scene, hidden: Scene) -> Bool {
  answer.extends(known)
    and answer.size() == hidden.size()
    and (every spot: Spot { not answer.has(spot) or answer.stack(spot).is_complete() })
    and every tally: Tally {
      not answer.has_line(tally.line) or answer.count(tally) == hidden.count(tally)
    }
}

// Finds a count that's already full, and that painting this blank cell would add to.
pub fn objection(known: Scene, hidden: Scene, cell: Cell, color: Color) -> Tally? {
  require known.size() == hidden.size() and known.has(cell.spot)
  claim every answer: Scene {
    if result is not none and is_answer(answer, known, hidden) { answer.at(cell) != color }
  }

  for tally in tallies_raised(known, cell, color) {
    if known.count(tally) >= hidden.count(tally) {
      prove every answer: Scene {
        if is_answer(answer, known, hidden) { answer.at(cell) != color }
      } by {
        full_count_rules_out(answer, known, hidden, cell, color, tally)
      }

      return tally
    }
  }

  none
}

// The counts that would go up by one if this blank cell were painted.
pub fn tallies_raised(known: Scene, cell: Cell, color: Color) -> List<Tally> {
  require known.has(cell.spot)
  claim every tally in result { raises(known, cell, color, tally) }

  before = known.stack(cell.spot)
  after = before.painted(cell.layer, color)
  var tallies = List<Tally>()
  for removed in Color.all {
    if before.pixel(removed) is none and after.pixel(removed) is some(pixel) {
      tallies.push(Tally { removed, line: :row(cell.spot.row), pixel })
      tallies.push(Tally { removed, line: :column(cell.spot.column), pixel })
    }
  }

  tallies
}

pub spec fn raises(known: Scene, cell: Cell, color: Color, tally: Tally) -> Bool {
  known.has(cell.spot)
    and (tally.line == Line.row(cell.spot.row) or tally.line == Line.column(cell.spot.column))
    and known.stack(cell.spot).pixel(tally.removed) is none
    and known.stack(cell.spot).painted(cell.layer, color).pixel(tally.removed) == tally.pixel
}

// The color of a cell, if there's an objection to each of the other three.
pub fn forced_color(known: Scene, hidden: Scene, cell: Cell) -> Color? {
  require known.size() == hidden.size() and known.has(cell.spot)
  claim every answer: Scene {
    if result is not none and is_answer(answer, known, hidden) { answer.at(cell) == result }
  }

  var left: Color? = none
  for color in Color.all {
    if objection(known, hidden, cell, color) is not none { continue }
    if left is not none { return none }
    left = color
  }

  left
}

// Finds a blank cell whose color is forced, trying the front layer first.
pub fn next_step(known: Scene, hidden: Scene) -> Step? {
  require known.size() == hidden.size()
  claim if result is some(step) {
    known.has(step.cell.spot) and known.at(step.cell) is none and every answer: Scene {
      if is_answer(answer, known, hidden) { answer.at(step.cell) == step.color }
    }
  }

  for cell in known.cells() {
    if known.at(cell) is none and forced_color(known, hidden, cell) is some(color) {
      return Step { cell, color }
    }
  }

  none
}

proof fn full_count_rules_out(
  answer: Scene,
  known: Scene,
  hidden: Scene,
  cell: Cell,
  color: Color,
  tally: Tally,
) {
  require known.size() == hidden.size() and raises(known, cell, color, tally)
  require known.count(tally) >= hidden.count(tally)
  claim if is_answer(answer, known, hidden) { answer.at(cell) != color }

  if is_answer(answer, known, hidden) and answer.at(cell) == color {
    along = if tally.line is :row(_) { cell.spot.column } else { cell.spot.row }
    prove answer.shows(tally, along) and not known.shows(tally, along)
    counts_grow(answer, known, tally, known.size())
  }
}
