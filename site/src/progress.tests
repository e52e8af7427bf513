import json
import ./rules/game { Cross }
import ./rules/helpers { cell, drawn }
import ./rules/stack { Color }
import ./rules/tool
import ./test_helpers/saves { attempt, day, save_of }

const monday = Show.day(:monday)

test "a show that has aired stays so when it's started over" {
  var progress = Progress {}
  fresh = progress.game(monday)
  solved = Game.resume(fresh.puzzle, drawn(3, "GYG RRR GRG  GGG GGG YYY  BBY BBB BBB"))
  expect progress.keep(monday, fresh, fresh)
  expect not progress.has_aired(monday)
  expect progress.keep(monday, fresh, solved)
  expect progress.keep(monday, solved, fresh)
  expect progress.has_aired(monday) and not progress.has_aired(monday.next())
  expect progress.game(monday) == fresh and progress.attempts.size == 1
}

test "a painting that can't be read is dropped" {
  damaged = Progress { attempts: [Attempt { show: monday, painting: "GGG", has_aired: false }] }
  expect not damaged.game(monday).is_started()
}

test "a painting that can't be read doesn't stop a new one from being saved" {
  var progress = Progress { attempts: [Attempt { show: monday, painting: "GGG", has_aired: true }] }
  fresh = progress.game(monday)
  painted = Game.resume(fresh.puzzle, drawn(3, "R.. ... ...  ... ... ...  ... ... ..."))
  expect progress.keep(monday, fresh, painted) and progress.game(monday) == painted
}

// Few shows, so that the changes often come back to one.
const shows = [monday, Show.day(:tuesday), Show.late(1), Show.late(2)]

data Change { show: u8, cell: u8, color: Color?, is_pencil_on: Bool }

test "each show comes back just as it was left" (changes: List<Change>) {
  var progress = Progress {}, games = shows.map(show => Game(show.puzzle()))
  for change in changes {
    at = Int(change.show) % shows.size
    seen = copy games[at]
    cells = seen.painting.cells()
    var held = tool.of(change.color, change.is_pencil_on)
    held.apply(edit games[at], [cells[Int(change.cell) % cells.size]])
    expect progress.keep(shows[at], seen, games[at])
  }

  reloaded = json.decode<Progress>(json.encode(progress))
  for at, show in shows { expect reloaded.game(show) == games[at] }
}

// This text is just as that version wrote it, so it doesn't come from `save_of`.
test "what the first version saved is still read" {
  saved = `{"show":{"late":2},"late_number":2,"has_read_help":true,"attempts":[`
    + `{"show":{"day":"monday"},"painting":"GY..R....G.G.....YBB.BBBBBB","has_aired":true}]}`
  progress = json.decode<Progress>(saved)
  expect progress.show == Show.late(2) and progress.has_aired(monday)
  expect progress.game(monday).painting == drawn(3, "GY. .R. ...  G.G ... ..Y  BB. BBB BBB")
  expect progress.game(monday).crosses.is_empty()
}

test "a save may leave out any field" { expect json.decode<Progress>(`{}`) == Progress {} }

// The forecaster's first cell is green, and the desk's first is given.
fn saved_with(crosses: Str) -> Game {
  entry = attempt(day("monday"), "G........G.G.......B.BBBBBB", crosses: crosses, has_aired: true)
  progress = json.decode<Progress>(save_of([entry]))
  expect progress.has_aired(monday)
  expect progress.game(monday).painting == drawn(3, "G.. ... ...  G.G ... ...  .B. BBB BBB")
  progress.game(monday)
}

test "saved crosses are read back, under paint too, but not on a given cell" {
  expect saved_with("600000000f00000100008000000").crosses == Set.of([
    Cross { cell: cell(:forecaster, 0, 0), color: :blue },
    Cross { cell: cell(:forecaster, 0, 0), color: :red },
    Cross { cell: cell(:desk, 2, 0), color: :green },
    Cross { cell: cell(:map, 0, 2), color: :yellow },
  ])
}

test "crosses that don't fit their show are dropped, and its painting is kept" {
  ones = "1".repeat(25)
  expect saved_with(each("1", ones + "1", ones + "111", ones + "1x", ones + "é")).crosses.is_empty()
}

test "a move isn't recorded over crosses that haven't been seen" {
  var progress = Progress {}
  fresh = progress.game(monday)
  var crossed = copy fresh, painted = copy fresh
  crossed.set_cross(Cross { cell: cell(:forecaster, 0, 0), color: :blue }, true)
  painted.paint(cell(:forecaster, 2, 0), :green)
  expect progress.keep(monday, fresh, crossed) and not progress.keep(monday, fresh, painted)
  expect progress.game(monday) == crossed
}
