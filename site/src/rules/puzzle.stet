// A hidden scene, and the cells of it that the player is given.
import ./deduction { is_answer, is_stuck, next_step, stays_forced, tallies_raised }
import ./scene { Cell, Scene, Spot, full_sketch_is_whole }

pub type Puzzle { pub readonly hidden: Scene, pub readonly givens: Scene }
  claim @hidden.is_complete() and @hidden.extends(@givens)
  // Any cell that no shot could reveal is given.
  claim every cell: Cell {
    if @hidden.has(cell.spot) and not @hidden.stack(cell.spot).is_revealed(cell.layer) {
      @givens.at(cell) is not none
    }
  }
  // The hidden scene is the only way to meet the counts.
  claim every answer: Scene {
    if is_answer(answer, @givens, @hidden) { answer.extends(@hidden) }
  }
  // Nobody has to guess. Whichever cells have been painted, if they're right and some are left,
  // then the counts leave one of those just one color.
  claim every painting: Scene {
    if steps_run_out(painting, @givens, @hidden) { painting.extends(@hidden) }
  }

// Whether a player could get to this painting with no mistake, and then find no step to take.
pub spec fn steps_run_out(painting: Scene, givens: Scene, hidden: Scene) -> Bool {
  painting.extends(givens) and hidden.extends(painting) and is_stuck(painting, hidden)
}

// Solves the puzzle as a player would, and gives away one more cell whenever that gets stuck.
pub fn Puzzle.new(hidden: Scene) -> Puzzle {
  require hidden.is_complete()
  claim result.hidden == hidden

  var givens = unrevealed_cells(hidden)
  var known = copy givens
  loop {
    invariant hidden.extends(givens) and hidden.extends(known)
    invariant givens.extends(unrevealed_cells(hidden))
    invariant every answer: Scene {
      if is_answer(answer, givens, hidden) { answer.extends(known) }
    }

    invariant every painting: Scene {
      if steps_run_out(painting, givens, hidden) { painting.extends(known) }
    }

    if next_step(known, hidden) is some(step) {
      prove is_answer(hidden, known, hidden)
      prove every painting: Scene {
        if steps_run_out(painting, givens, hidden) { painting.at(step.cell) == step.color }
      } by {
        if painting.at(step.cell) is none {
          stays_forced(known, painting, hidden, step.cell, step.color)
        }
      }

      known.paint(step.cell, step.color)
    } else {
      blanks = known.cells().filter(cell => known.at(cell) is none)
      prove every cell: Cell {
        blanks.has(cell) == (known.has(cell.spot) and known.at(cell) is none)
      }

      cell = blanks.max_by(cell => counts_filled(known, hidden, cell)) else break
      givens.paint(cell, hidden.at(cell))
      known.paint(cell, hidden.at(cell))
    }
  }

  prove every cell: Cell { not known.has(cell.spot) or known.at(cell) is not none }
  proof full_sketch_is_whole(known, hidden)
  Puzzle { hidden, givens }
}

// A cell that fills more counts rules out more colors elsewhere, so it's a better one to give away.
fn counts_filled(known: Scene, hidden: Scene, cell: Cell) -> Int {
  color = hidden.at(cell) else panic("a hidden scene has no blanks")
  tallies_raised(known, cell, color).count(tally => known.count(tally) + 1 == hidden.count(tally))
}

fn unrevealed_cells(hidden: Scene) -> Scene {
  claim hidden.extends(result)
  claim every cell: Cell {
    if hidden.has(cell.spot) {
      result.at(cell)
        == if hidden.stack(cell.spot).is_revealed(cell.layer) { none } else { hidden.at(cell) }
    }
  }

  var givens = Scene.blank(hidden.size())
  cells = hidden.cells()
  for i, cell in cells {
    invariant givens.size() == hidden.size()
    invariant every other: Cell {
      if hidden.has(other.spot) {
        is_given = cells[..i].has(other) and not hidden.stack(other.spot).is_revealed(other.layer)
        givens.at(other) == if is_given { hidden.at(other) } else { none }
      }
    }

    if not hidden.stack(cell.spot).is_revealed(cell.layer) { givens.paint(cell, hidden.at(cell)) }
  }

  givens
}

pub fn Puzzle.size(self) -> Size { @hidden.size() }

pub fn Puzzle.is_given(self, cell: Cell) -> Bool {
  require @hidden.has(cell.spot)

  @givens.at(cell) is not none
}
