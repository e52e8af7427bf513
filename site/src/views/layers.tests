import test_tabs { css }
import ../pictures/ink
import ../test_helpers/player {
  cells, color_in, crosses, dab, move_to, open_game, open_saved, sheet,
}

with test_tabs

test "Monday starts with just the cells that no shot reveals" {
  tab = open_game()
  expect cells(tab, "forecaster") == "... ... ..."
  expect cells(tab, "desk") == "G.G ... ..."
  expect cells(tab, "map") == ".B. BBB BBB"
  expect tab.texts(css(".blanks")) == ["9 to paint", "7 to paint", "2 to paint"]
}

test "a painted cell shows on its layer, and in every shot that keeps its color" {
  tab = open_game()
  tab.click("Paint red")
  dab(tab, "forecaster", 2, 1)
  expect cells(tab, "forecaster") == "... R.. ..."
  expect tab.texts(css(".blanks")) == ["8 to paint", "7 to paint", "2 to paint"]
  red = ink.of(:lit(:red))
  expect color_in(tab, ".forecaster", 6.0, 50.0) == red
  expect color_in(tab, ".forecaster", 50.0, 6.0) == ink.blank
  for shot in [".monitor.green", ".monitor.blue", ".monitor.yellow"] {
    expect color_in(tab, shot, 3.5, 32.0) == red
  }

  expect color_in(tab, ".monitor.red", 3.5, 32.0) != red

  tab.click("Paint yellow")
  dab(tab, "desk", 2, 1)
  expect color_in(tab, ".monitor.red", 3.5, 32.0) == ink.of(:lit(:yellow))
  expect color_in(tab, ".monitor.green", 3.5, 32.0) == red
}

test "the eraser and the right button wipe a cell, unless it's given" {
  tab = open_game()
  dab(tab, "desk", 2, 1)
  dab(tab, "desk", 2, 2)
  tab.right_click(sheet("desk"))
  expect cells(tab, "desk") == "G.G G.. ..."
  tab.click("Erase")
  dab(tab, "desk", 2, 1)
  dab(tab, "desk", 1, 1)
  expect cells(tab, "desk") == "G.G ... ..."
}

test "a shot's description says how much of each count is showing" {
  tab = open_game()
  dab(tab, "forecaster", 1, 1)
  label = tab.attribute(css(".monitor.blue canvas"), "aria-label") else ""
  expect label.starts_with(
    "Without blue, row 1 has 2 green (1 showing), 1 yellow; row 2 has 3 red;"
  )
}

test "the cursor is drawn on every layer and every shot" {
  tab = open_game()
  move_to(tab, "desk", 2, 3)
  expect color_in(tab, ".forecaster", 83.0, 34.2) == ink.white
  expect color_in(tab, ".monitor.red", 53.0, 21.75) == ink.white
  expect color_in(tab, ".monitor.red", 32.0, 43.1) != ink.white
}

test "crosses show on their own layer, and a screen reader is told the cursor's" {
  tab = open_saved(
    "monday",
    "..B ... ...  ... ... ...  ... ... ...",
    crosses: "6f6" + "0".repeat(24),
  )
  move_to(tab, "forecaster", 1, 1)
  expect tab.texts(css(".cursor")) == ["Forecaster, row 1, column 1: blank, not blue, not red"]
  expect [1, 2, 3].map(column => crosses(tab, "forecaster", 1, column)) == ["BR", "GBRY", ""]
  expect crosses(tab, "desk", 1, 2) == "" and crosses(tab, "map", 1, 1) == ""
  move_to(tab, "forecaster", 1, 3)
  expect tab.texts(css(".cursor")) == ["Forecaster, row 1, column 3: blue"]
}
