import ./helpers { cell, crossed_at_random, drawn, example_game, scrambled, under_way }

test "a blank cell can be painted and wiped, but a given one can't" {
  var game = example_game()
  game.paint(cell(:desk, 0, 0), :red)
  game.paint(cell(:map, 0, 1), none)
  expect not game.is_started()
  game.paint(cell(:forecaster, 1, 0), :red)
  expect game.painting == drawn(2, ".. R.  G. ..  .Y .R")
  game.paint(cell(:forecaster, 1, 0), none)
  expect not game.is_started()
}

test "a count is short, then met, then over" {
  var game = example_game()
  greens = Tally { removed: :blue, line: :row(0), pixel: :lit(:green) }
  expect game.target(greens) == 1 and game.standing(greens) == :short
  game.paint(cell(:forecaster, 0, 0), :green)
  expect game.standing(greens) == :met
  game.paint(cell(:forecaster, 0, 1), :green)
  expect game.standing(greens) == :over
}

test "the game is solved by its last right cell" {
  var game = Game.resume(example_game().puzzle, drawn(2, "GR GG  GB GY  BY .R"))
  expect not game.is_solved()
  game.paint(cell(:map, 1, 0), :blue)
  expect not game.is_solved()
  game.paint(cell(:map, 1, 0), :green)
  expect game.is_solved()
}

test "a saved painting can't change a given cell" {
  game = Game.resume(example_game().puzzle, drawn(2, "Y. ..  R. ..  .. .B"))
  expect game.painting == drawn(2, "Y. ..  G. ..  .Y .R")
}

test "Fill in paints the blank cells that have three crosses, and changes nothing else" (
  seed: Int,
) {
  before = crossed_at_random(under_way(scrambled(3, seed), seed), seed)
  var game = copy before
  game.fill_in()
  for place in game.painting.cells() {
    left = Color.all.filter(color => not before.crosses.has(Cross { cell: place, color }))
    paint = before.painting.at(place)
    expect game.painting.at(place) == if paint is none and left.size == 1 { left[0] } else { paint }
  }

  expect game.crosses == before.crosses
  expect before.can_fill_in() == (game != before) and not game.can_fill_in()
}
