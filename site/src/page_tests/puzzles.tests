// That the page has the right puzzles. shows/show.tests checks every one of them, with no page.
import test_tabs { css }
import ../test_helpers/player { cells, enter_number, open_game }

with test_tabs

test "Monday starts with just the cells that no shot reveals" {
  tab = open_game()
  expect cells(tab, "forecaster") == "... ... ..."
  expect cells(tab, "desk") == "G.G ... ..."
  expect cells(tab, "map") == ".B. BBB BBB"
  expect tab.texts(css(".blanks")) == ["9 to paint", "7 to paint", "2 to paint"]
}

test "Monday's shot without green gives the counts of a forecaster at a desk" {
  tab = open_game()
  expect tab.texts(css(".monitor h2"))
    == ["Without green", "Without blue", "Without red", "Without yellow"]
  expect tab.attribute(css(".monitor.green canvas"), "aria-label")
    == "Without green, row 1 has 1 blue, 2 yellow; row 2 has 3 red; row 3 has 1 red, 2 yellow; "
      + "column 1 has 1 blue, 1 red, 1 yellow; column 2 has 2 red, 1 yellow; "
      + "column 3 has 1 red, 2 yellow."
}

// Other tests run as native code, and the page as JavaScript, which has no 64-bit numbers.
test "the browser makes the same late shows" {
  tab = open_game()
  tab.click("Late show")
  enter_number(tab, "2")
  expect cells(tab, "forecaster") == "Y.RR.B B.Y..B .R.... ...... ...... ....R."
  expect cells(tab, "desk") == ".G..G. .G..G. G....G GGB.GG ...GBB YY...B"
  expect cells(tab, "map") == "R.RR.R R.RR.R .RRRR. ...B.. YYG.BB Y.GBBB"

  enter_number(tab, "9999")
  expect cells(tab, "forecaster") == "...... ...... ...... R..... ...... ......"
  expect cells(tab, "desk") == "..GR.R RRR.RR .Y.... .G.... ....BB .....B"
  expect cells(tab, "map") == ".GG.B. R..BR. ..BBBB Y.YBBB YYYYBB YYYYYB"
}
