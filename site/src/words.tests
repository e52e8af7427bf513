import ./rules/helpers { cell, example_game }

test "a shot's description names black, and a color that shows where it has no count" {
  var game = example_game()
  game.paint(cell(:forecaster, 0, 0), :yellow)
  expect of_shot(game, :green)
    == "Without green, row 1 has 1 blue, 1 red, 0 yellow (1 showing); row 2 has 1 yellow, 1 black; "
      + "column 1 has 1 blue, 0 yellow (1 showing), 1 black; column 2 has 1 red, 1 yellow."
}

test "a reason names its own shot, line and count" {
  greens = Tally { removed: :red, line: :row(1), pixel: :lit(:green) }
  expect of_reason(example_game(), Reason { color: :green, tally: greens })
    == "Not green: in the shot without red, row 2 already has its 2 green."

  blacks = Tally { removed: :green, line: :column(1), pixel: :black }
  expect of_reason(example_game(), Reason { color: :green, tally: blacks })
    == "Not green: it would show black, but in the shot without green, column 2 has no black."
}
