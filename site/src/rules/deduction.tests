import ./helpers { cell, drawn, example_scene }

test "a count of zero rules out its color from the start" {
  known = Scene.blank(2)
  expect objection(known, example_scene(), cell(:forecaster, 0, 0), :yellow)
    == Tally { removed: :green, line: :row(0), pixel: :lit(:yellow) }
  expect objection(known, example_scene(), cell(:forecaster, 0, 0), :green) is none
}

test "a count rules out its color once it's full" {
  known = drawn(2, "G. ..  .. ..  .. ..")
  expect objection(Scene.blank(2), example_scene(), cell(:forecaster, 0, 1), :green) is none
  expect objection(known, example_scene(), cell(:forecaster, 0, 1), :green)
    == Tally { removed: :blue, line: :row(0), pixel: :lit(:green) }
}

test "nothing can be said of a cell behind a blank one" {
  expect forced_color(Scene.blank(2), example_scene(), cell(:desk, 0, 0)) is none
}

test "the next step is the first blank cell that has one color left" {
  expect next_step(Scene.blank(2), example_scene())
    == Step { cell: cell(:forecaster, 0, 0), color: :green }
  expect next_step(drawn(2, "GR GG  GB GY  BY .R"), example_scene())
    == Step { cell: cell(:map, 1, 0), color: :green }
  expect next_step(example_scene(), example_scene()) is none
}

test "there's no step where two answers fit the counts" {
  expect next_step(drawn(2, ".. ..  BB BB  YY YY"), drawn(2, "GR RG  BB BB  YY YY")) is none
}
