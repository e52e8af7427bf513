// A solved show, and On air.
import random
import test_tabs { css, role, wait }
import ../pictures/ink
import ../rules/game { Game }
import ../rules/hint
import ../rules/scene_text
import ../shows/show { Show }
import ../shows/week { Day }
import ../test_helpers/player {
  cells, color_in, expect_picture_in_view, move_to, nearly_solve_monday, open_game, open_saved,
  paint, warns,
}

with test_tabs

test "the forecast isn't told until the show is solved" {
  tab = open_saved("monday", "GYG RRR GRG  GGG GGG YYY  BB. BBB BBB")
  expect not tab.has_text(css("main"), "Sunshine, showers")
  paint(tab, "map", "..Y")
  expect tab.has_text(css("main"), "Sunshine, showers")
}

test "the last right cell puts the show on air, and leads to the next" {
  set_time_limit(120s)
  tab = open_game()
  nearly_solve_monday(tab)
  paint(tab, "map", "..R")
  wait(1s)
  expect tab.count(role(:dialog)) == 0 and tab.is_visible("Monday")

  paint(tab, "map", "..Y")
  wait(4s)
  expect tab.is_visible(role(:dialog, "On air"))
  expect color_in(tab, ".television", 5.0, 16.0) == ink.of(:lit(:blue))
  expect color_in(tab, ".television", 16.0, 50.0) == ink.of(:lit(:red))
  expect color_in(tab, ".television", 16.0, 83.0) == ink.of(:lit(:yellow))
  tab.click(css(".on-air .removals .red"))
  expect color_in(tab, ".television", 16.0, 50.0) == ink.of(:lit(:green))

  tab.click("Next show")
  expect tab.count(role(:dialog)) == 0 and tab.is_visible("Monday, solved")
  expect tab.texts(css("[aria-current=true]")) == ["Tue"]
  expect tab.count(css(".forecaster.active")) == 1
}

test "a solved show can't be smudged, but can be watched again or started over" {
  set_time_limit(120s)
  tab = open_game()
  nearly_solve_monday(tab)
  tab.press("4")
  move_to(tab, "map", 1, 3)
  tab.pointer_down()
  move_to(tab, "map", 1, 1)
  wait(1s)
  tab.pointer_up()
  tab.click("Close")
  paint(tab, "map", "R..")
  tab.press("delete")
  expect cells(tab, "map") == "BBY BBB BBB"

  tab.reload()
  tab.click("Watch")
  expect tab.is_visible(role(:dialog, "On air"))
  tab.press("escape")
  tab.click("Start over")
  expect cells(tab, "map") == ".B. BBB BBB" and tab.is_visible("Monday, solved")
}

test "nothing goes on air if the player undoes or leaves during the pause" {
  set_time_limit(120s)
  tab = open_game()
  nearly_solve_monday(tab)
  paint(tab, "map", "..Y")
  tab.press("z")
  wait(1s)
  expect tab.count(role(:dialog)) == 0
  tab.press("y")
  tab.click("Friday")
  wait(1s)
  expect tab.count(role(:dialog)) == 0
}

fn solution(day: Day) -> Text {
  var game = Game(Show.day(day).puzzle())
  while hint.find(game) is some(next) { game = next.applied_to(game) }
  scene_text.write(game.painting)
}

// Saturday has the longest forecast, and Sunday the longest title.
test "On air opens with its whole picture in view, with or without the warning" {
  set_time_limit(120s)
  day = each(Day.saturday, :sunday)
  tab = open_saved(day.name, solution(day))
  tab.set_reduced_motion(true)
  if each(false, true) {
    tab.set_storage_full(true)
    for button in ["Start over", "Undo"] { tab.click(button) }
    wait(1s)
    tab.click("Close")
    expect warns(tab)
  }

  var rng = random.new(Int(day))
  tightest = [(360, 640), (640, 360), (844, 390), (640, 639), (640, 640), (1366, 360)]
  drawn = List.filled_by(4, _ => (640 + rng.below(900), 360 + rng.below(400)))
  for (width, height) in drawn + tightest {
    tab.resize(width, height)
    tab.click("Watch")
    wait(500ms)
    expect_picture_in_view(tab, width, height)
    tab.click("Close")
  }
}
