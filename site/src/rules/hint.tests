import ./helpers { cell, drawn, scrambled }
import ./puzzle { Puzzle }

test "a mistake is pointed out before any step" {
  game = Game.resume(Puzzle(drawn(2, "GR GG  GB GY  BY GR")), drawn(2, ".R ..  .. .B  .. .."))
  expect find(game) == Hint { cell: cell(:desk, 1, 1), color: none, reasons: [] }
}

test "hints finish any game, and each reason is a count that its color would overrun" (
  seed: Int,
  scribbles: List<(u8, Color)>,
) {
  var game = Game(Puzzle(scrambled(3, seed)))
  cells = game.painting.cells()
  for (at, color) in scribbles { game.paint(cells[Int(at) % cells.size], color) }

  while find(game) is some(hint) {
    expect hint.reasons.size == if hint.color is none { 0 } else { 3 }
    for reason in hint.reasons {
      var tried = copy game
      tried.paint(hint.cell, reason.color)
      expect tried.standing(reason.tally) == :over
    }

    game.paint(hint.cell, hint.color)
  }

  expect game.is_solved()
}

test "there's no hint once the game is solved" {
  hidden = drawn(2, "GR GG  GB GY  BY GR")
  expect find(Game.resume(Puzzle(hidden), hidden)) is none
}
