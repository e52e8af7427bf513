import ../rules/deduction { next_step }
import ../rules/puzzle { Puzzle }
import ../rules/scene { Scene }
import ../rules/stack { Color }

fn solved_by_steps(puzzle: Puzzle) -> Scene {
  var known = copy puzzle.givens
  while next_step(known, puzzle.hidden) is some(step) { known.paint(step.cell, step.color) }
  known
}

test "the week's shows grow from three cells across to seven" {
  expect Day.all.map(day => day.broadcast().scene.size()) == [3, 4, 5, 5, 6, 6, 7]
}

test "every show of the week can be solved with no guess" {
  scene = Day.all[each(0..7)].broadcast().scene
  expect solved_by_steps(Puzzle(scene)) == scene
}

test "late shows can be solved with no guess" {
  scene = Show.late(each(1, 2, 3, 4, 5, 77, 500, 9999)).broadcast().scene
  expect solved_by_steps(Puzzle(scene)) == scene
}

test "a late show is complete, and differs from the next" (number: LateNumber) {
  show = Show.late(number)
  expect show.broadcast().scene.is_complete()
  expect show.broadcast().scene != show.next().broadcast().scene
}

test "the late shows follow the week" {
  expect Show.day(:monday).next() == Show.day(:tuesday)
  expect Show.day(:sunday).next() == Show.late(1)
  expect Show.late(1).next() == Show.late(2)
  expect Show.late(9999).next() == Show.late(1)
}

test "each of the week's faces is on yellow cells of the forecaster" {
  broadcast = Day.all[each(0..7)].broadcast()
  expect broadcast.face.size > 0
  expect broadcast.face.all(spot => broadcast.scene.stack(spot).forecaster == Color.yellow)
}

test "few cells are given besides those that no shot reveals" {
  extras = Day.all.map(day => {
    puzzle = Puzzle(day.broadcast().scene)
    revealed =
      puzzle.hidden.cells().filter(cell => puzzle.hidden.stack(cell.spot).is_revealed(cell.layer))
    revealed.count(cell => puzzle.is_given(cell))
  })

  expect extras == [0, 0, 0, 0, 1, 0, 5]
}
