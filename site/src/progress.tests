import json
import ./rules/helpers { drawn }
import ./rules/stack { Color }

const monday = Show.day(:monday)

test "a show that has aired stays so when it's started over" {
  var progress = Progress {}
  fresh = progress.game(monday)
  solved = Game.resume(fresh.puzzle, drawn(3, "GYG RRR GRG  GGG GGG YYY  BBY BBB BBB"))
  expect progress.keep(monday, fresh, fresh)
  expect not progress.has_aired(monday)
  expect progress.keep(monday, fresh, solved)
  expect progress.keep(monday, solved, fresh)
  expect progress.has_aired(monday) and not progress.has_aired(monday.next())
  expect progress.game(monday) == fresh and progress.attempts.size == 1
}

test "a painting that can't be read is dropped" {
  damaged = Progress { attempts: [Attempt { show: monday, painting: "GGG", has_aired: false }] }
  expect not damaged.game(monday).is_started()
}

test "a painting that can't be read doesn't stop a new one from being saved" {
  var progress = Progress { attempts: [Attempt { show: monday, painting: "GGG", has_aired: true }] }
  fresh = progress.game(monday)
  painted = Game.resume(fresh.puzzle, drawn(3, "R.. ... ...  ... ... ...  ... ... ..."))
  expect progress.keep(monday, fresh, painted) and progress.game(monday) == painted
}

// Few shows, so that the changes often come back to one.
const shows = [monday, Show.day(:tuesday), Show.late(1), Show.late(2)]

data Change { show: u8, cell: u8, color: Color? }

test "each show comes back just as it was left" (changes: List<Change>) {
  var progress = Progress {}, games = shows.map(show => Game(show.puzzle()))
  for change in changes {
    at = Int(change.show) % shows.size
    seen = copy games[at]
    cells = seen.painting.cells()
    games[at].paint(cells[Int(change.cell) % cells.size], change.color)
    expect progress.keep(shows[at], seen, games[at])
  }

  reloaded = json.decode<Progress>(json.encode(progress))
  for at, show in shows { expect reloaded.game(show) == games[at] }
}

test "what the first version saved is still read" {
  saved = `{"show":{"late":2},"late_number":2,"has_read_help":true,"attempts":[`
    + `{"show":{"day":"monday"},"painting":"GY..R....G.G.....YBB.BBBBBB","has_aired":true}]}`
  progress = json.decode<Progress>(saved)
  expect progress.show == Show.late(2) and progress.has_aired(monday)
  expect progress.game(monday).painting == drawn(3, "GY. .R. ...  G.G ... ..Y  BB. BBB BBB")
}
