import codec
import sha256
import ../rules/deduction { next_step }
import ../rules/puzzle { Puzzle }
import ../rules/scene { Scene }
import ../rules/sketch
import ../rules/stack { Color }

fn solved_by_steps(puzzle: Puzzle) -> Scene {
  var known = copy puzzle.givens
  while next_step(known, puzzle.hidden) is some(step) { known.paint(step.cell, step.color) }
  known
}

test "the week's shows grow from three cells across to seven" {
  expect Day.all.map(day => day.broadcast().scene.size()) == [3, 4, 5, 5, 6, 6, 7]
}

test "every show of the week can be solved with no guess" {
  scene = Day.all[each(0..7)].broadcast().scene
  expect solved_by_steps(Puzzle(scene)) == scene
}

test "late shows can be solved with no guess" {
  scene = Show.late(each(1, 2, 3, 4, 5, 77, 500, 9999)).broadcast().scene
  expect solved_by_steps(Puzzle(scene)) == scene
}

test "a late show is complete, and differs from the next" (number: LateNumber) {
  show = Show.late(number)
  expect show.broadcast().scene.is_complete()
  expect show.broadcast().scene != show.next().broadcast().scene
}

test "the late shows follow the week" {
  expect Show.day(:monday).next() == Show.day(:tuesday)
  expect Show.day(:sunday).next() == Show.late(1)
  expect Show.late(1).next() == Show.late(2)
  expect Show.late(9999).next() == Show.late(1)
}

test "each of the week's faces is on yellow cells of the forecaster" {
  broadcast = Day.all[each(0..7)].broadcast()
  expect broadcast.face.size > 0
  expect broadcast.face.all(spot => broadcast.scene.stack(spot).forecaster == Color.yellow)
}

test "few cells are given besides those that no shot reveals" {
  extras = Day.all.map(day => {
    puzzle = Puzzle(day.broadcast().scene)
    revealed =
      puzzle.hidden.cells().filter(cell => puzzle.hidden.stack(cell.spot).is_revealed(cell.layer))
    revealed.count(cell => puzzle.is_given(cell))
  })

  expect extras == [0, 0, 0, 0, 1, 0, 5]
}

// Paintings and ticks are saved by a show's day or number, so each has to mean the same puzzle in
// every version. If a fingerprint changes, so has a puzzle that players may have half painted. Put
// the puzzle back, and don't record the new fingerprint.
fn fingerprint(puzzles: [Puzzle]) -> Text {
  lines = puzzles.map(puzzle => "{sketch.write(puzzle.hidden)} {sketch.write(puzzle.givens)}")
  codec.hex(sha256.sha256(lines.join("\n"))[..8])
}

test "the week's puzzles never change" {
  expect fingerprint(Day.all.map(day => Puzzle(day.broadcast().scene))) == "e982dde266089638"
}

fn late_puzzle(number: LateNumber) -> Puzzle { Puzzle(Show.late(number).broadcast().scene) }

// The late shows from 1 to 999, from 1000 to 1999, and so on.
fn late_puzzles(thousand: Int) -> List<Puzzle> {
  var puzzles = List<Puzzle>()
  for number in max(1, 1000 * thousand)..1000 * (thousand + 1) { puzzles.push(late_puzzle(number)) }
  puzzles
}

const late_fingerprints: List<Text> = [
  "1e28a6bb29803bb2", "1e6bc3f9e242ac7b", "1c00a131e27436d7", "4d138de288adfce2",
  "808c9fe03375e9c8", "d1869580385b97fe", "9b1a16e53e5c64c3", "a1c482e06fb8da95",
  "5190c18623fcae5b", "7d388a76ffc5b66c",
]

test "no late show's puzzle ever changes" {
  set_time_limit(5m)
  thousand = each(0..10)
  expect fingerprint(late_puzzles(thousand)) == late_fingerprints[thousand]
}
