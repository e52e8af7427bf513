// Going from one show to another.
import test_tabs { css }
import ../test_helpers/player { dab, open_game }

with test_tabs

test "a hint and a cursor on a large show don't outlast a move to a small one" {
  tab = open_game()
  tab.click("Sunday")
  dab(tab, "forecaster", 7, 7)
  tab.click("Hint")
  expect tab.texts(css(".advice")) == ["Forecaster, row 7, column 7 is the wrong color."]
  tab.click("Monday")
  expect tab.texts(css(".cursor")) == [""] and tab.count(css(".advice")) == 0
}
