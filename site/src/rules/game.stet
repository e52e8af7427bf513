// A puzzle, and what the player has painted and crossed out so far.
import ./puzzle { Puzzle }
import ./scene { Cell, Scene, Tally, counts_grow }
import ./stack { Color, Layer }

// How the pixels in a preview compare with one of its counts.
pub type Standing = short | met | over

// The player's mark that a cell isn't this color, which may be wrong.
pub data Cross { cell: Cell, color: Color }

// `crosses` includes those that paint is hiding.
pub type Game {
  pub readonly puzzle: Puzzle,
  pub readonly painting: Scene,
  pub readonly crosses: Set<Cross>,
}
  // A given cell always has the color that it was given, and never has a cross.
  claim @painting.extends(@puzzle.givens)
  claim every cross: Cross {
    if @crosses.has(cross) {
      @painting.has(cross.cell.spot) and not @puzzle.is_given(cross.cell)
    }
  }

pub fn Game.new(puzzle: Puzzle) -> Game {
  claim result.puzzle == puzzle and result.painting == puzzle.givens
  claim result.crosses.is_empty()

  Game { puzzle, painting: puzzle.givens, crosses: Set() }
}

// Carries on from a save, which can't be trusted to have left the given cells alone.
pub fn Game.resume(puzzle: Puzzle, saved: Scene, crosses: Set<Cross> = Set()) -> Game {
  require saved.size() == puzzle.size()
  claim result.puzzle == puzzle
  claim every cross: Cross {
    result.crosses.has(cross)
      == (crosses.has(cross) and saved.has(cross.cell.spot) and not puzzle.is_given(cross.cell))
  }

  claim every cell: Cell {
    if saved.has(cell.spot) {
      result.painting.at(cell)
        == if puzzle.is_given(cell) { puzzle.hidden.at(cell) } else { saved.at(cell) }
    }
  }

  fitting = crosses.filter(cross => saved.has(cross.cell.spot) and not puzzle.is_given(cross.cell))
  var game = Game { puzzle, painting: puzzle.givens, crosses: fitting }
  cells = saved.cells()
  for i, cell in cells {
    invariant every done in cells[..i] {
      puzzle.is_given(done) or game.painting.at(done) == saved.at(done)
    }

    game.paint(cell, saved.at(cell))
  }

  game
}

// Gives a cell a color, or wipes it. A given cell is left as it is.
pub fn Game.paint(edit self, cell: Cell, color: Color?) {
  require @painting.has(cell.spot)
  claim identical(@puzzle, old @puzzle) and identical(@crosses, old @crosses)
  claim every other: Cell {
    if @painting.has(other.spot) {
      is_changed = other == cell and not @puzzle.is_given(cell)
      @painting.at(other) == if is_changed { color } else { (old @painting).at(other) }
    }
  }

  if not @puzzle.is_given(cell) { @painting.paint(cell, color) }
}

pub fn Game.is_blank(self, cell: Cell) -> Bool {
  require @painting.has(cell.spot)

  @painting.at(cell) is none
}

// Adds a cross, or removes it. A cell that isn't blank is left as it is.
pub fn Game.set_cross(edit self, cross: Cross, is_on: Bool) {
  require @painting.has(cross.cell.spot)
  claim identical(@puzzle, old @puzzle) and identical(@painting, old @painting)
  claim every other: Cross {
    is_changed = other == cross and @is_blank(cross.cell)
    @crosses.has(other) == if is_changed { is_on } else { (old @crosses).has(other) }
  }

  if not @is_blank(cross.cell) { return }
  if is_on { @crosses.add(cross) } else { @crosses.swap_remove(cross) }
}

pub fn Game.clear_crosses(edit self, cell: Cell) {
  require @painting.has(cell.spot)
  claim identical(@puzzle, old @puzzle) and identical(@painting, old @painting)
  claim every cross: Cross {
    is_cleared = cross.cell == cell and @is_blank(cell)
    @crosses.has(cross) == (not is_cleared and (old @crosses).has(cross))
  }

  for color in Color.all { @set_cross(Cross { cell, color }, false) }
}

// The colors whose crosses the player can see in a cell.
pub fn Game.crossed_out(self, cell: Cell) -> List<Color> {
  require @painting.has(cell.spot)
  claim every color: Color {
    result.has(color) == (@is_blank(cell) and @crosses.has(Cross { cell, color }))
  }

  if not @is_blank(cell) { return [] }
  Color.all.filter(color => @crosses.has(Cross { cell, color }))
}

// The one color that a blank cell's crosses leave, if it has exactly three.
fn Game.color_left(self, cell: Cell) -> Color? {
  require @painting.has(cell.spot)
  claim every color: Color {
    (result == color) == (@is_blank(cell) and @leaves(cell, color))
  }

  crossed = @crossed_out(cell)
  if crossed.size != 3 { return none }
  Color.all.first_where(color => not crossed.has(color))
}

// Whether the other three colors are crossed out of the cell, and this one isn't.
pub spec fn Game.leaves(self, cell: Cell, color: Color) -> Bool {
  every other: Color {
    @crosses.has(Cross { cell, color: other }) == (other != color)
  }
}

// Whether the cell is blank, and has its true color crossed out.
pub spec fn Game.is_miscrossed(self, cell: Cell) -> Bool {
  @painting.has(cell.spot)
    and @is_blank(cell)
    and @puzzle.hidden.at(cell) is some(color)
    and @crosses.has(Cross { cell, color })
}

pub fn Game.can_fill_in(self) -> Bool {
  claim result == any cell: Cell {
    @painting.has(cell.spot) and @is_blank(cell) and any color: Color { @leaves(cell, color) }
  }

  @painting.cells().any(cell => @color_left(cell) is not none)
}

pub fn Game.fill_in(edit self) {
  claim identical(@puzzle, old @puzzle) and identical(@crosses, old @crosses)

  // A blank cell is painted just when its crosses leave one color, and then it has that one.
  claim every cell: Cell {
    if @painting.has(cell.spot) and (old self).is_blank(cell) {
      every color: Color { (@painting.at(cell) == color) == @leaves(cell, color) }
    }
  }

  // Paint is never changed, and right crosses never lead to a wrong color.
  claim every cell: Cell {
    if @painting.has(cell.spot) and not (old self).is_blank(cell) {
      @painting.at(cell) == (old @painting).at(cell)
    }
  }

  claim every cell: Cell {
    if @painting.has(cell.spot)
        and (old self).is_blank(cell)
        and not (old self).is_miscrossed(cell) {
      @is_blank(cell) or @painting.at(cell) == @puzzle.hidden.at(cell)
    }
  }

  cells = @painting.cells()
  for i, cell in cells {
    invariant identical(@puzzle, old @puzzle) and identical(@crosses, old @crosses)
    invariant every other: Cell {
      if @painting.has(other.spot) {
        if cells[..i].has(other) and (old self).is_blank(other) {
          every color: Color { (@painting.at(other) == color) == @leaves(other, color) }
        } else {
          @painting.at(other) == (old @painting).at(other)
        }
      }
    }

    if @color_left(cell) is some(color) { @paint(cell, color) }
  }
}

pub fn Game.is_started(self) -> Bool { @painting != @puzzle.givens or not @crosses.is_empty() }

pub fn Game.blanks(self, layer: Layer) -> Int {
  @painting.spots().count(spot => @painting.at(Cell { layer, spot }) is none)
}

// The number that's printed beside a line of a shot.
pub fn Game.target(self, tally: Tally) -> Int {
  require @painting.has_line(tally.line)
  claim result == range_list(0, @puzzle.size()).count(along => @puzzle.hidden.shows(tally, along))

  @puzzle.hidden.count(tally)
}

pub fn Game.standing(self, tally: Tally) -> Standing {
  require @painting.has_line(tally.line)
  claim (result == :met) == (@painting.count(tally) == @target(tally))
  claim (result == :over) == (@painting.count(tally) > @target(tally))

  // A player who has made no mistake is never told of one.
  claim if @puzzle.hidden.extends(@painting) { result != :over }

  proof if @puzzle.hidden.extends(@painting) {
    counts_grow(@puzzle.hidden, @painting, tally, @puzzle.size())
  }

  shown = @painting.count(tally)
  target = @target(tally)
  if shown < target { :short } else if shown == target { :met } else { :over }
}

pub fn Game.overrun(self) -> Int {
  @painting.tallies().count(tally => @standing(tally) == :over)
}

// The player wins by meeting the counts, and that happens just when every cell is right.
pub fn Game.is_solved(self) -> Bool {
  claim result == @painting.extends(@puzzle.hidden)

  prove every tally: Tally {
    if @painting.extends(@puzzle.hidden) and @painting.has_line(tally.line) {
      @painting.count(tally) == @puzzle.hidden.count(tally)
    }
  } by {
    if @painting.extends(@puzzle.hidden) {
      counts_grow(@painting, @puzzle.hidden, tally, @puzzle.size())
      counts_grow(@puzzle.hidden, @painting, tally, @puzzle.size())
    }
  }

  @painting.is_complete() and @painting.has_counts_of(@puzzle.hidden)
}
