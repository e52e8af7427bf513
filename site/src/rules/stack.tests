fn stack(forecaster: Color, desk: Color, map: Color) -> Stack { Stack { forecaster, desk, map } }

fn unrevealed(of: Stack) -> List<Layer> { Layer.all.filter(layer => not of.is_revealed(layer)) }

test "a shot shows the frontmost color that it leaves" {
  expect stack(:green, :red, :blue).pixel(:yellow) == Pixel.lit(:green)
  expect stack(:green, :red, :blue).pixel(:red) == Pixel.lit(:green)
  expect stack(:green, :red, :blue).pixel(:green) == Pixel.lit(:red)
  expect stack(:green, :green, :blue).pixel(:green) == Pixel.lit(:blue)
  expect stack(:green, :green, :green).pixel(:green) == Pixel.black
}

test "a pixel is unknown only if the view reaches an unpainted cell" {
  expect Stack { desk: :red, map: :red }.pixel(:green) is none
  expect Stack { forecaster: :green, map: :red }.pixel(:green) is none
  expect Stack { forecaster: :green }.pixel(:red) == Pixel.lit(:green)
}

test "the map is never revealed behind two different colors" {
  expect unrevealed(stack(:green, :red, :blue)) == [:map]
  expect unrevealed(stack(:green, :red, :green)) == [:map]
}

test "no shot can tell a see-through desk from one that matches the map" {
  expect unrevealed(stack(:green, :green, :blue)) == [:desk]
  expect unrevealed(stack(:green, :blue, :blue)) == [:desk, :map]
}

test "a black pixel reveals all three cells" {
  expect unrevealed(stack(:red, :red, :red)).is_empty()
}
