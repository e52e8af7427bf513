import codec
import sha256
import ../rules/deduction { next_step }
import ../rules/game { Game }
import ../rules/helpers { cell }
import ../rules/scene { Scene }
import ../rules/scene_text
import ../rules/stack { Color }

fn solved_by_steps(givens: Scene, hidden: Scene) -> Scene {
  var known = copy givens
  while next_step(known, hidden) is some(step) { known.paint(step.cell, step.color) }
  known
}

test "the week's shows grow from three cells across to seven" {
  expect Day.all.map(day => day.broadcast().scene.size()) == [3, 4, 5, 5, 6, 6, 7]
}

test "every show of the week can be solved with no guess" {
  scene = Day.all[each(0..7)].broadcast().scene
  expect solved_by_steps(Puzzle(scene).givens, scene) == scene
}

test "late shows can be solved with no guess" {
  scene = Show.late(each(1, 2, 3, 4, 5, 77, 500, 9999)).broadcast().scene
  expect solved_by_steps(Puzzle(scene).givens, scene) == scene
}

test "a late show is complete, and differs from the next" (number: LateNumber) {
  show = Show.late(number)
  expect show.broadcast().scene.is_complete()
  expect show.broadcast().scene != show.next().broadcast().scene
}

test "the late shows follow the week" {
  expect Show.day(:monday).next() == Show.day(:tuesday)
  expect Show.day(:sunday).next() == Show.late(1)
  expect Show.late(1).next() == Show.late(2)
  expect Show.late(9999).next() == Show.late(1)
}

test "each of the week's faces is on yellow cells of the forecaster" {
  broadcast = Day.all[each(0..7)].broadcast()
  expect broadcast.face.size > 0
  expect broadcast.face.all(spot => broadcast.scene.stack(spot).forecaster == Color.yellow)
}

// A show's puzzle with its answer, which only the rules can read from a Puzzle.
data Dealt { hidden: Scene, givens: Scene }

fn deal(show: Show) -> Dealt {
  (hidden, puzzle) = (show.broadcast().scene, show.puzzle())
  expect Game.resume(puzzle, hidden).is_solved()
  Dealt { hidden, givens: puzzle.givens }
}

// How many cells are given though a shot could reveal them.
fn extra_cells(dealt: Dealt) -> Int {
  dealt.hidden.cells().count(place => {
    dealt.givens.at(place) is not none and dealt.hidden.stack(place.spot).is_revealed(place.layer)
  })
}

test "of the week's shows, only Friday and Sunday give extra cells" {
  expect Day.all.map(day => extra_cells(deal(:day(day)))) == [0, 0, 0, 0, 1, 0, 5]
}

// Paintings and ticks are saved by a show's day or number, so each has to mean the same puzzle in
// every version. If a fingerprint changes, so has a puzzle that players may have half painted. Put
// the puzzle back, and don't record the new fingerprint.
fn fingerprint(puzzles: [Dealt]) -> Text {
  lines =
    puzzles.map(puzzle => "{scene_text.write(puzzle.hidden)} {scene_text.write(puzzle.givens)}")
  codec.hex(sha256.sha256(lines.join("\n"))[..8])
}

test "the week's puzzles never change" {
  expect fingerprint(Day.all.map(day => deal(:day(day)))) == "e982dde266089638"
}

// The late shows from 1 to 999, from 1000 to 1999, and so on.
fn late_puzzles(thousand: Int) -> List<Dealt> {
  var puzzles = List<Dealt>()
  for number in max(1, 1000 * thousand)..1000 * (thousand + 1) { puzzles.push(deal(:late(number))) }
  puzzles
}

// For each thousand late shows: their fingerprint, how many have no extra cell, how many extra
// cells they have in all, and the most that any one has. README.md's figures come from here.
const late_record: List<(Text, Int, Int, Int)> = [
  ("1e28a6bb29803bb2", 211, 2435, 10),
  ("1e6bc3f9e242ac7b", 210, 2450, 15),
  ("1c00a131e27436d7", 213, 2434, 14),
  ("4d138de288adfce2", 209, 2417, 12),
  ("808c9fe03375e9c8", 207, 2461, 13),
  ("d1869580385b97fe", 203, 2450, 13),
  ("9b1a16e53e5c64c3", 241, 2358, 13),
  ("a1c482e06fb8da95", 199, 2521, 12),
  ("5190c18623fcae5b", 209, 2494, 13),
  ("7d388a76ffc5b66c", 206, 2417, 12),
]

test "no late show's puzzle ever changes, or gives more than 15 extra cells" {
  set_time_limit(5m)
  thousand = each(0..10)
  puzzles = late_puzzles(thousand)
  extras = puzzles.map(extra_cells)
  expect extras.all(count => count <= 15)
  expect (
    fingerprint(puzzles),
    extras.count(count => count == 0),
    extras.sum(),
    extras.max() else 0,
  ) == late_record[thousand]
}

test "late show 1324 gives the most extra cells" { expect extra_cells(deal(:late(1324))) == 15 }

// Each cell is given because the solver was stuck at the time, and a later one can make it
// needless.
test "late show 2 could do without four of its nine extra cells" {
  puzzle = deal(:late(2))
  expect extra_cells(puzzle) == 9

  var fewer = copy puzzle.givens
  for (row, column) in [(0, 0), (0, 2), (0, 3), (2, 1)] {
    expect fewer.at(cell(:forecaster, row, column)) is not none
    fewer.paint(cell(:forecaster, row, column), none)
  }

  expect solved_by_steps(fewer, puzzle.hidden) == puzzle.hidden
}
