import test_tabs { css }
import ./test_helpers/player { cells, dab, enter_number, open_game, sheet }

with test_tabs

test "the keyboard alone can paint any layer" {
  tab = open_game()
  tab.focus(sheet("forecaster"))
  for key in ["space", "down", "up", "left", "4", "right", "space", "tab", "down", "3", "enter"] {
    tab.press(key)
  }

  expect cells(tab, "forecaster") == ".Y. ... ..."
  expect cells(tab, "desk") == "G.G .R. ..."
  expect tab.texts(css(".cursor")) == ["Desk, row 2, column 2: red"]

  for key in ["delete", "tab", "down", "down", "right", "right", "delete"] { tab.press(key) }
  expect cells(tab, "desk") == "G.G ... ..."
  expect tab.texts(css(".cursor")) == ["Map, row 3, column 3: blue, given"]
}

// Other tests run as native code, and the page as JavaScript, which has no 64-bit numbers.
test "the browser makes the same late shows" {
  tab = open_game()
  tab.click("Late show")
  enter_number(tab, "2")
  expect cells(tab, "forecaster") == "Y.RR.B B.Y..B .R.... ...... ...... ....R."
  expect cells(tab, "desk") == ".G..G. .G..G. G....G GGB.GG ...GBB YY...B"
  expect cells(tab, "map") == "R.RR.R R.RR.R .RRRR. ...B.. YYG.BB Y.GBBB"

  enter_number(tab, "9999")
  expect cells(tab, "forecaster") == "...... ...... ...... R..... ...... ......"
  expect cells(tab, "desk") == "..GR.R RRR.RR .Y.... .G.... ....BB .....B"
  expect cells(tab, "map") == ".GG.B. R..BR. ..BBBB Y.YBBB YYYYBB YYYYYB"
}

test "the caption counts the lines that show too much of a color" {
  tab = open_game()
  tab.click("Paint yellow")
  dab(tab, "forecaster", 1, 2)
  expect tab.count(css(".alarm")) == 0

  // Row 1 now has one yellow too many without blue and without red, and so has column 1.
  dab(tab, "forecaster", 1, 1)
  expect tab.texts(css(".alarm")) == ["4 counts are overrun."]
}

test "a hint and a cursor on a large show don't outlast a move to a small one" {
  tab = open_game()
  tab.click("Sunday")
  dab(tab, "forecaster", 7, 7)
  tab.click("Hint")
  expect tab.texts(css(".advice")) == ["Forecaster, row 7, column 7 is the wrong color."]
  tab.click("Monday")
  expect tab.texts(css(".cursor")) == [""] and tab.count(css(".advice")) == 0
}
