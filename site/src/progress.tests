const monday = Show.day(:monday)

test "a show that has aired stays so when it's started over" {
  var progress = Progress {}
  fresh = progress.game(monday)
  progress.keep(monday, fresh)
  expect not progress.has_aired(monday)
  progress.keep(monday, Game.resume(fresh.puzzle, fresh.puzzle.hidden))
  progress.keep(monday, fresh)
  expect progress.has_aired(monday) and not progress.has_aired(monday.next())
  expect progress.game(monday) == fresh and progress.attempts.size == 1
}

test "a painting that can't be read is dropped" {
  damaged = Progress { attempts: [Attempt { show: monday, painting: "GGG", has_aired: false }] }
  expect not damaged.game(monday).is_started()
}
