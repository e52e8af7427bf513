import test_tabs { css, open_tab, role }
import ../pictures/ink
import ../player { color_in, open_saved }

with test_tabs

test "the help opens by itself only on the first visit" {
  tab = open_tab("/")
  expect tab.is_visible(role(:dialog, "How to play"))
  tab.press("escape")
  tab.reload()
  expect tab.count(role(:dialog)) == 0
  tab.click(role(:button, "How to play"))
  expect tab.is_visible(role(:dialog, "How to play"))
}

test "the sample's red jacket vanishes in the shot without red" {
  tab = open_tab("/")
  expect color_in(tab, ".television", 10.0, 50.0) == ink.of(:lit(:red))
  tab.click(css(".help .removals .red"))
  expect color_in(tab, ".television", 10.0, 50.0) == ink.of(:lit(:green))
}

test "the help promises a cell with one color left only while there's no mistake" {
  // The map's yellow is in the wrong corner, so the counts leave no color for the last blank.
  tab = open_saved("monday", "GYG RRR GRG  GGG GGG YYY  YB. BBB BBB")
  tab.click("Hint")
  expect tab.count(css(".advice")) == 1 and tab.count(css(".message li")) == 0
  tab.click(role(:button, "How to play"))
  expect tab.has_text(css(".lesson"), "while your painting has no mistake, there's always a cell")
}
