// Going from one show to another.
import test_tabs { css, wait }
import ../test_helpers/player { dab, enter_number, open_game, solve_by_hints }

with test_tabs

test "a hint and a cursor on a large show don't outlast a move to a small one" {
  tab = open_game()
  tab.click("Sunday")
  dab(tab, "forecaster", 7, 7)
  tab.click("Hint")
  expect tab.texts(css(".hint")) == ["Forecaster, row 7, column 7 is the wrong color."]
  tab.click("Monday")
  expect tab.texts(css(".cursor")) == [""] and tab.count(css(".hint")) == 0
}

test "Sunday and the last late show lead to late show 1, and Late has its own number's tick" {
  set_time_limit(5m)
  tab = open_game()
  tab.click("Late show")
  enter_number(tab, "42")
  tab.click("Sunday")
  solve_by_hints(tab)
  wait(1s)
  tab.click("Next show")
  expect tab.texts(css(".caption h2")) == ["Late show Number 1"]

  enter_number(tab, "9999")
  solve_by_hints(tab)
  wait(1s)
  tab.click("Close")
  tab.click("Next")
  expect tab.texts(css(".caption h2")) == ["Late show Number 1"]
  expect tab.texts(css(".aired")) == ["Sun"]
  enter_number(tab, "9999")
  expect tab.texts(css(".aired")) == ["Sun", "Late"] and tab.is_visible("Late show, solved")
}
