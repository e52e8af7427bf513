// The brushes, by mouse and by keyboard.
import test_tabs { css }
import ../pictures/ink
import ../rules/stack { Color }
import ../test_helpers/player { cells, dab, open_game, sheet }

with test_tabs

test "each brush has its own color's symbol, and paints that color" {
  tab = open_game()
  for i, color in Color.all {
    expect tab.attribute(css(".brush.{color.name} path"), "d") == ink.symbol(:lit(color))
    tab.click(css(".brush.{color.name}"))
    dab(tab, "forecaster", i / 3 + 1, i % 3 + 1)
  }

  expect cells(tab, "forecaster") == "GBR Y.. ..."
}

test "the eraser and the right button wipe a cell, unless it's given" {
  tab = open_game()
  dab(tab, "desk", 2, 1)
  dab(tab, "desk", 2, 2)
  tab.right_click(sheet("desk"))
  expect cells(tab, "desk") == "G.G G.. ..."
  tab.click("Erase")
  dab(tab, "desk", 2, 1)
  dab(tab, "desk", 1, 1)
  expect cells(tab, "desk") == "G.G ... ..."
}

test "the keyboard alone can paint any layer" {
  tab = open_game()
  tab.focus(sheet("forecaster"))
  for key in ["space", "down", "up", "left", "4", "right", "space", "tab", "down", "3", "enter"] {
    tab.press(key)
  }

  expect cells(tab, "forecaster") == ".Y. ... ..."
  expect cells(tab, "desk") == "G.G .R. ..."
  expect tab.texts(css(".cursor")) == ["Desk, row 2, column 2: red"]

  for key in ["delete", "tab", "down", "down", "right", "right", "delete"] { tab.press(key) }
  expect cells(tab, "desk") == "G.G ... ..."
  expect tab.texts(css(".cursor")) == ["Map, row 3, column 3: blue, given"]
}
