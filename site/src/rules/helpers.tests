import random
import ./game { Cross, Game }
import ./puzzle { Puzzle }
import ./scene { Cell, Scene, Spot }
import ./scene_text
import ./stack { Color, Layer }

pub fn cell(layer: Layer, row: Int, column: Int) -> Cell {
  Cell { layer, spot: Spot { row, column } }
}

pub fn drawn(size: Size, text: Str) -> Scene {
  scene_text.read(size, text) else panic("the test's scene is misdrawn")
}

// Without green, this shows blue and red over black and yellow. Without red, it shows green and
// blue over green and green.
pub fn example_scene() -> Scene { drawn(2, "GR GG  GB GY  BY GR") }

// The desk's top left cell is given, and so is the map's right column.
pub fn example_game() -> Game { Game(Puzzle(example_scene())) }

// A complete scene of noise, which is the hardest kind to solve.
pub fn scrambled(size: Size, seed: Int) -> Scene {
  var rng = random.new(seed), scene = Scene.blank(size)
  for place in scene.cells() { scene.paint(place, rng.choice(Color.all)) }
  scene
}

// A game in which some cells are right, some are blank and some are any color.
pub fn under_way(hidden: Scene, seed: Int) -> Game {
  var rng = random.stream(seed, 1), game = Game(Puzzle(hidden))
  for place in hidden.cells() {
    game.paint(place, [hidden.at(place), none, rng.choice(Color.all)][rng.below(3)])
  }

  game
}

// The same painting, with half of the colors crossed out, right or wrong, and under paint too.
pub fn crossed_at_random(game: Game, seed: Int) -> Game {
  var rng = random.stream(seed, 2), crosses = Set<Cross>()
  for place in game.painting.cells() {
    for color in Color.all {
      if rng.chance(0.5) { crosses.add(Cross { cell: place, color }) }
    }
  }

  Game.resume(game.puzzle, game.painting, crosses: crosses)
}
