import test_tabs { css }
import ../player { dab, open_game }

with test_tabs

test "the side view says what the camera sees at the cursor" {
  tab = open_game()
  expect tab.texts(css(".sight")) == ["Point at a cell to look through it."]
  dab(tab, "forecaster", 1, 1)
  expect tab.texts(css(".sight")) == ["The map is blank here."]
  dab(tab, "map", 1, 1)
  expect tab.texts(css(".sight")) == ["Nothing is left here, so it's black."]
  tab.click("Paint blue")
  dab(tab, "map", 1, 1)
  expect tab.texts(css(".sight")) == ["The camera sees the map's blue."]
  tab.click("Remove red")
  expect tab.texts(css(".sight")) == ["The camera sees the forecaster's green."]
}

test "pointing at a shot turns the side view to it, and moves the cursor" {
  tab = open_game()
  tab.point_at(css(".monitor.yellow canvas"), 10.0, 80.0)
  expect tab.attribute("Remove yellow", "aria-pressed") == "true"
  expect tab.texts(css(".cursor")) == ["Forecaster, row 2, column 1: blank"]
}

test "each show starts with its own backdrop removed" {
  tab = open_game()
  tab.click("Remove red")
  tab.click("Thursday")
  expect tab.attribute("Remove blue", "aria-pressed") == "true"
}
