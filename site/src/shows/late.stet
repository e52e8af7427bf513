// The late shows, which are made up from their numbers, so that everyone gets the same ones.
import random { Rng }
import ../rules/scene { Cell, Scene, Spot }
import ../rules/stack { Color }
import ./broadcast { Broadcast }

pub type LateNumber = Int where 1 <= it <= 9999

const size = 6

// This many cells are given a color at random, so that the picture can't simply be guessed.
const glitches = 14

// H is hair, F is the face, S is skin, J is the jacket and T is the trousers.
const poses: List<List<Text>> = [
  [".HH...", ".FF..S", "JJJJJ.", "SJJ...", ".TT...", ".TT..."],
  [".HH...", ".FF...", "JJJJS.", "JJJ...", "STT...", ".TT..."],
  ["S.HH.S", "J.FF.J", ".JJJJ.", "..JJ..", "..TT..", ".T..T."],
  ["HHHH..", ".FF...", ".JJJJS", ".JJ...", "TTTT..", ".S.S.."],
]

table outlook(commonest: Color) -> Str {
  :green  => "Mild overnight, and good for the garden."
  :blue   => "Rain spreading from all directions."
  :red    => "A warm front is on its way."
  :yellow => "Sunshine, which is odd at this hour."
}

pub fn broadcast(number: LateNumber) -> Broadcast {
  var rng = random.new(number), scene = Scene.blank(size)
  backdrop = any_color(edit rng)
  pose = any_pose(edit rng)
  paint_forecaster(edit scene, pose, backdrop, edit rng)
  paint_desk(edit scene, backdrop, edit rng)
  paint_map(edit scene, edit rng)
  for cell in rng.sample(scene.cells(), glitches) { scene.paint(cell, any_color(edit rng)) }

  Broadcast {
    title: "Number {number}",
    opening: "The signal is poor at this hour, so trust the counts and not the picture.",
    forecast: outlook(commonest_on_map(scene)),
    backdrop,
    scene,
    face: scene.spots().filter(spot => pose[spot.row][spot.column] == 'F'),
  }
}

fn any_color(edit rng: Rng) -> Color { Color.all[rng.below(Color.all.size)] }

fn any_pose(edit rng: Rng) -> List<List<u8>> {
  pose = poses[rng.below(poses.size)]
  is_mirrored = rng.chance(0.5)
  pose.map(row => if is_mirrored { row.bytes.reversed() } else { row.bytes })
}

fn paint_forecaster(edit scene: Scene, pose: [List<u8>], backdrop: Color, edit rng: Rng) {
  outfit = rng.sample(Color.all.filter(color => color != backdrop), 3)
  for spot in scene.spots() {
    color = match pose[spot.row][spot.column] {
      'F' | 'S' => outfit[0]
      'J' => outfit[1]
      'H' | 'T' => outfit[2]
      else => backdrop
    }

    scene.paint(Cell { layer: :forecaster, spot }, color)
  }
}

fn paint_desk(edit scene: Scene, backdrop: Color, edit rng: Rng) {
  top = rng.between(3, 4)
  finishes = rng.sample(Color.all.filter(color => color != backdrop), 2)
  for spot in scene.spots() {
    color = if spot.row < top {
      backdrop
    } else if spot.row == top {
      finishes[0]
    } else {
      finishes[1]
    }

    scene.paint(Cell { layer: :desk, spot }, color)
  }
}

// Each color has a center somewhere on the map, and takes the cells that are nearest to it.
fn paint_map(edit scene: Scene, edit rng: Rng) {
  centers = rng.sample(scene.spots(), Color.all.size)
  for spot in scene.spots() {
    color = Color.all.min_by(color => distance_squared(spot, centers[Int(color)]))
    scene.paint(Cell { layer: :map, spot }, color)
  }
}

fn distance_squared(a: Spot, b: Spot) -> Int {
  (a.row - b.row).pow(2) + (a.column - b.column).pow(2)
}

fn commonest_on_map(scene: Scene) -> Color {
  spots = scene.spots()
  Color.all.max_by(color => spots.count(spot => scene.stack(spot).map == color))
    else panic("there are four colors")
}
