import ./helpers { cell, drawn, example_game, example_scene }

// The first of these is given, and the other three are blank.
const desk = [cell(:desk, 0, 0), cell(:desk, 0, 1), cell(:desk, 1, 0), cell(:desk, 1, 1)]

fn stroke(edit game: Game, brush: Color?, is_pencil_on: Bool, cells: [Cell]) {
  var held = of(brush, is_pencil_on)
  held.apply(edit game, cells)
}

fn showing(game: Game) -> List<List<Color>> { desk.map(place => game.crossed_out(place)) }

test "the first blank cell decides a stroke, even if it's met on a later move" {
  var game = example_game()
  stroke(edit game, :red, true, desk[1..3])
  expect showing(game) == [[], [:red], [:red], []] and game.is_started()

  var held = of(:red, true)
  for place in desk { held.apply(edit game, [place]) }
  expect game == example_game() and not game.is_started()
}

test "a stroke that adds a cross leaves it where it already is" {
  var game = example_game()
  stroke(edit game, :red, true, [desk[2]])
  stroke(edit game, :blue, true, [desk[2]])
  stroke(edit game, :red, true, desk)
  expect showing(game) == [[], [:red], [:blue, :red], [:red]]
  expect game.painting == example_game().painting
}

test "paint hides a cell's crosses, and keeps the pencil and its eraser from them" {
  var game = example_game()
  stroke(edit game, :red, true, desk)
  stroke(edit game, :red, false, [desk[1]])
  expect showing(game) == [[], [], [:red], [:red]]
  stroke(edit game, :blue, true, desk)
  stroke(edit game, none, true, desk[..3])
  expect game.painting.at(desk[1]) == Color.red
  stroke(edit game, none, false, desk)
  expect showing(game) == [[], [:red], [], [:blue, :red]]
}

test "a stroke paints nothing after the cell that solves the show" {
  var game = Game.resume(example_game().puzzle, drawn(2, "GR GG  GB GY  BY .R"))
  stroke(edit game, :green, false, [cell(:map, 1, 0), cell(:map, 0, 0)])
  expect game.painting == example_scene()
}

test "the order in which crosses were made doesn't tell two games apart" {
  var forward = example_game(), backward = example_game()
  stroke(edit forward, :red, true, desk)
  stroke(edit backward, :red, true, desk.reversed())
  expect forward == backward
}
