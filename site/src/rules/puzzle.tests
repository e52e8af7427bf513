import ./helpers { drawn, example_scene, scrambled }
import ./scene_text

test "only the cells that no shot reveals are given, if the rest can be worked out" {
  puzzle = Puzzle(example_scene())
  expect puzzle.givens == drawn(2, ".. ..  G. ..  .Y .R")
}

test "one more cell is given where the counts fit two answers" {
  puzzle = Puzzle(drawn(2, "GR RG  BB BB  YY YY"))
  expect puzzle.givens == drawn(2, "G. ..  .. ..  YY YY")
}

test "any puzzle can be finished a step at a time, with no guess" (seed: Int) {
  puzzle = Puzzle(scrambled(4, seed))
  var known = copy puzzle.givens
  while next_step(known, puzzle.hidden) is some(step) { known.paint(step.cell, step.color) }
  expect scene_text.write(known) == scene_text.write(puzzle.hidden)
}
