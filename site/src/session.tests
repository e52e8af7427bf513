import test_tabs { css }
import ./player { cells, dab, move_to, open_game, sheet }

with test_tabs

test "a whole stroke is undone and redone at once" {
  tab = open_game()
  expect tab.is_disabled("Undo") and tab.is_disabled("Redo")
  dab(tab, "forecaster", 3, 1)
  move_to(tab, "forecaster", 1, 1)
  tab.pointer_down()
  move_to(tab, "forecaster", 1, 2)
  move_to(tab, "forecaster", 1, 3)
  tab.pointer_up()
  tab.click("Undo")
  expect cells(tab, "forecaster") == "... ... G.."
  tab.click("Redo")
  expect cells(tab, "forecaster") == "GGG ... G.."
}

test "a stroke that changes nothing leaves nothing to undo" {
  tab = open_game()
  dab(tab, "map", 2, 2)
  tab.press("space")
  expect tab.is_disabled("Undo") and tab.is_disabled("Start over")
}

test "undoing in the middle of a stroke ends it" {
  tab = open_game()
  move_to(tab, "forecaster", 1, 1)
  tab.pointer_down()
  tab.press("ctrl+z")
  move_to(tab, "forecaster", 1, 3)
  tab.pointer_up()
  expect cells(tab, "forecaster") == "... ... ..."
  tab.press("y")
  expect cells(tab, "forecaster") == "G.. ... ..."
}

test "starting over can be undone" {
  tab = open_game()
  dab(tab, "desk", 3, 1)
  tab.click("Start over")
  expect cells(tab, "desk") == "G.G ... ..."
  tab.press("z")
  expect cells(tab, "desk") == "G.G ... G.."
}

test "the keyboard alone can paint any layer" {
  tab = open_game()
  tab.focus(sheet("forecaster"))
  for key in ["space", "down", "up", "left", "4", "right", "space", "tab", "down", "3", "enter"] {
    tab.press(key)
  }

  expect cells(tab, "forecaster") == ".Y. ... ..."
  expect cells(tab, "desk") == "G.G .R. ..."
  expect tab.texts(css(".cursor")) == ["Desk, row 2, column 2: red"]

  for key in ["delete", "tab", "down", "down", "right", "right", "delete"] { tab.press(key) }
  expect cells(tab, "desk") == "G.G ... ..."
  expect tab.texts(css(".cursor")) == ["Map, row 3, column 3: blue, given"]
}
