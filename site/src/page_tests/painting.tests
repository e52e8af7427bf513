// The brushes, by mouse and by keyboard.
import test_tabs { css }
import ../pictures/ink
import ../rules/stack { Color }
import ../test_helpers/player { cells, dab, front, move_to, open_game, sheet }

with test_tabs

test "each brush has its own color's symbol, and paints that color" {
  tab = open_game()
  for i, color in Color.all {
    expect tab.attribute(css(".brush.{color.name} path"), "d") == ink.symbol(:lit(color))
    tab.click(css(".brush.{color.name}"))
    dab(tab, "forecaster", i / 3 + 1, i % 3 + 1)
  }

  expect cells(tab, "forecaster") == "GBR Y.. ..."
}

test "the eraser and the right button wipe a cell, unless it's given" {
  tab = open_game()
  dab(tab, "desk", 2, 1)
  dab(tab, "desk", 2, 2)
  tab.right_click(sheet("desk"))
  expect cells(tab, "desk") == "G.G G.. ..."
  tab.click("Erase")
  dab(tab, "desk", 2, 1)
  dab(tab, "desk", 1, 1)
  expect cells(tab, "desk") == "G.G ... ..."
}

test "the keyboard alone can paint any layer" {
  tab = open_game()
  tab.focus(sheet("forecaster"))
  for key in ["space", "down", "up", "left", "4", "right", "space", "tab", "down", "3", "enter"] {
    tab.press(key)
  }

  expect cells(tab, "forecaster") == ".Y. ... ..."
  expect cells(tab, "desk") == "G.G .R. ..."
  expect tab.texts(css(".cursor")) == ["Desk, row 2, column 2: red"]

  for key in ["delete", "tab", "down", "down", "right", "right", "delete"] { tab.press(key) }
  expect cells(tab, "desk") == "G.G ... ..."
  expect tab.texts(css(".cursor")) == ["Map, row 3, column 3: blue, given"]
}

// test/middle_button.py has the middle button, which a page test can't press.
test "Space paints nothing with Alt, Ctrl or Meta" {
  tab = open_game()
  move_to(tab, "forecaster", 1, 1)
  tab.focus(sheet("forecaster"))
  for key in ["alt+space", "ctrl+space", "meta+space"] { tab.press(key) }
  expect front(tab) == "... ... ..."
  tab.press("space")
  expect front(tab) == "G.. ... ..."
}
