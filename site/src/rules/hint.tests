import ./helpers { cell, crossed_at_random, drawn, example_scene, scrambled, under_way }
import ./puzzle { Puzzle }
import ./stack { Layer }

test "a mistake is pointed out before any step" {
  game = Game.resume(Puzzle(example_scene()), drawn(2, ".R ..  .. .B  .. .."))
  expect find(game) == Hint { cell: cell(:desk, 1, 1), remedy: :wipe, reasons: [] }
}

test "hints finish any game, and each reason is a count that its color would overrun" (
  seed: Int,
  scribbles: List<(u8, Color)>,
) {
  var game = Game(Puzzle(scrambled(3, seed)))
  cells = game.painting.cells()
  for (at, color) in scribbles { game.paint(cells[Int(at) % cells.size], color) }

  while find(game) is some(hint) {
    expect hint.reasons.size == if hint.remedy is :paint(_) { 3 } else { 0 }
    for reason in hint.reasons {
      var tried = copy game
      tried.paint(hint.cell, reason.color)
      expect tried.standing(reason.tally) == :over
    }

    game = hint.applied_to(game)
  }

  expect game.is_solved()
}

test "there's no hint once the game is solved" {
  hidden = example_scene()
  expect find(Game.resume(Puzzle(hidden), hidden)) is none
}

// The order is worked out here, and not taken from `cells`.
fn first_miscrossed(game: Game) -> Cell? {
  for i in 0..27 {
    place = cell([Layer.forecaster, :desk, :map][i / 9], i / 3 % 3, i % 3)
    if game.crossed_out(place).any(color => color == game.puzzle.hidden.at(place)) { return place }
  }

  none
}

test "crosses only add hints to clear, after any to wipe, and the hints still finish" (seed: Int) {
  var game = crossed_at_random(under_way(scrambled(3, seed), seed), seed)
  while find(game) is some(hint) {
    uncrossed = find(Game.resume(game.puzzle, game.painting))
    if uncrossed?.remedy != Remedy.wipe and first_miscrossed(game) is some(place) {
      expect hint == Hint { cell: place, remedy: :clear, reasons: [] }
      expect hint.applied_to(game).crosses == game.crosses.filter(cross => cross.cell != place)
    } else {
      expect hint == uncrossed and hint.applied_to(game).crosses == game.crosses
    }

    game = hint.applied_to(game)
  }

  expect game.is_solved()
}
