import test_tabs { css }
import ./player { open_game }

with test_tabs

test "Monday's shot without green gives the counts of a forecaster at a desk" {
  tab = open_game()
  expect tab.texts(css(".monitor h2"))
    == ["Without green", "Without blue", "Without red", "Without yellow"]
  expect tab.attribute(css(".monitor.green canvas"), "aria-label")
    == "Without green, row 1 has 1 blue, 2 yellow; row 2 has 3 red; row 3 has 1 red, 2 yellow; "
      + "column 1 has 1 blue, 1 red, 1 yellow; column 2 has 2 red, 1 yellow; "
      + "column 3 has 1 red, 2 yellow."
}
