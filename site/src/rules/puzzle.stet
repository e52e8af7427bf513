// A hidden scene, and the cells of it that the player is given.
import ./deduction { is_answer, is_stuck, next_step, stays_forced, tallies_raised }
import ./scene { Cell, Scene, Spot, no_blanks_is_whole }

// Only the rules can read `hidden`, so no picture or sentence can give it away by mistake.
pub type Puzzle { internal readonly hidden: Scene, pub readonly givens: Scene }
  claim @hidden.is_complete() and @hidden.extends(@givens)
  // Any cell that no shot could reveal is given.
  claim every cell: Cell {
    if @hidden.has(cell.spot) and not @hidden.stack(cell.spot).is_revealed(cell.layer) {
      @givens.at(cell) is not none
    }
  }
  // The hidden scene is the only way to meet the counts.
  claim every answer: Scene {
    if is_answer(answer, @givens, @hidden) { answer.extends(@hidden) }
  }
  // Nobody has to guess. Whichever cells have been painted, if they're right and some are left,
  // then the counts leave one of those just one color.
  claim every painting: Scene {
    if steps_run_out(painting, @givens, @hidden) { painting.extends(@hidden) }
  }

// Whether a player could get to this painting with no mistake, and then find no step to take.
pub spec fn steps_run_out(painting: Scene, givens: Scene, hidden: Scene) -> Bool {
  painting.extends(givens) and hidden.extends(painting) and is_stuck(painting, hidden)
}

// Whether the steps can run out while this cell is still blank.
pub spec fn is_out_of_reach(cell: Cell, givens: Scene, hidden: Scene) -> Bool {
  any painting: Scene {
    steps_run_out(painting, givens, hidden) and is_blank(painting, cell)
  }
}

pub spec fn is_blank(scene: Scene, cell: Cell) -> Bool {
  scene.has(cell.spot) and scene.at(cell) is none
}

// Solves the puzzle as a player would, and gives away one more cell whenever that gets stuck.
pub fn Puzzle.new(hidden: Scene) -> Puzzle {
  require hidden.is_complete()
  claim result.hidden == hidden
  claim terminates
  claim never panics

  // An extra cell is never one that a player could have got to without any.
  claim every cell: Cell {
    if hidden.has(cell.spot)
        and result.is_given(cell)
        and hidden.stack(cell.spot).is_revealed(cell.layer) {
      is_out_of_reach(cell, unrevealed_cells(hidden), hidden)
    }
  }

  cells = hidden.cells()
  var givens = unrevealed_cells(hidden)
  var known = copy givens
  loop {
    decreases cells.count(cell => is_blank(known, cell))
    invariant hidden.extends(givens) and hidden.extends(known)
    invariant givens.extends(unrevealed_cells(hidden))
    invariant every answer: Scene {
      if is_answer(answer, givens, hidden) { answer.extends(known) }
    }

    invariant every painting: Scene {
      if steps_run_out(painting, givens, hidden) { painting.extends(known) }
    }

    invariant known.extends(givens)
    invariant every cell: Cell {
      if hidden.has(cell.spot)
          and givens.at(cell) is not none
          and hidden.stack(cell.spot).is_revealed(cell.layer) {
        is_out_of_reach(cell, unrevealed_cells(hidden), hidden)
      }
    }

    spec before = known
    if next_step(known, hidden) is some(step) {
      prove is_answer(hidden, known, hidden)
      prove every painting: Scene {
        if steps_run_out(painting, givens, hidden) { painting.at(step.cell) == step.color }
      } by {
        if painting.at(step.cell) is none {
          stays_forced(known, painting, hidden, step.cell, step.color)
        }
      }

      known.paint(step.cell, step.color)
      proof blanks_shrink(known, before, cells, step.cell)
    } else {
      blanks = cells.filter(cell => known.at(cell) is none)
      cell = blanks.max_by(cell => counts_filled(known, hidden, cell)) else break
      prove steps_run_out(known, unrevealed_cells(hidden), hidden) and is_blank(known, cell)
      givens.paint(cell, hidden.at(cell))
      known.paint(cell, hidden.at(cell))
      proof blanks_shrink(known, before, cells, cell)
    }
  }

  prove every cell: Cell { not known.has(cell.spot) or known.at(cell) is not none }
  proof no_blanks_is_whole(known, hidden)
  Puzzle { hidden, givens }
}

// A cell that fills more counts rules out more colors elsewhere, so it's a better one to give away.
fn counts_filled(known: Scene, hidden: Scene, cell: Cell) -> Int {
  color = hidden.at(cell) else panic("a hidden scene has no blanks")
  tallies_raised(known, cell, color).count(tally => known.count(tally) + 1 == hidden.count(tally))
}

fn unrevealed_cells(hidden: Scene) -> Scene {
  claim hidden.extends(result)
  claim every cell: Cell {
    if hidden.has(cell.spot) {
      result.at(cell)
        == if hidden.stack(cell.spot).is_revealed(cell.layer) { none } else { hidden.at(cell) }
    }
  }

  var givens = Scene.blank(hidden.size())
  cells = hidden.cells()
  for i, cell in cells {
    invariant every other: Cell {
      if hidden.has(other.spot) {
        is_given = cells[..i].has(other) and not hidden.stack(other.spot).is_revealed(other.layer)
        givens.at(other) == if is_given { hidden.at(other) } else { none }
      }
    }

    if not hidden.stack(cell.spot).is_revealed(cell.layer) { givens.paint(cell, hidden.at(cell)) }
  }

  givens
}

pub fn Puzzle.size(self) -> Size { @hidden.size() }

pub fn Puzzle.is_given(self, cell: Cell) -> Bool {
  require @hidden.has(cell.spot)

  @givens.at(cell) is not none
}

proof fn blanks_shrink(fuller: Scene, partial: Scene, cells: [Cell], filled: Cell) {
  require fuller.extends(partial) and is_blank(partial, filled) and not is_blank(fuller, filled)

  spec before = cells.count(cell => is_blank(partial, cell))
  spec after = cells.count(cell => is_blank(fuller, cell))
  claim after <= before
  claim if cells.has(filled) { after < before }

  if cells.size > 0 {
    blanks_shrink(fuller, partial, cells[..cells.size - 1], filled)
  }
}
