import test_tabs { css, open_tab, role }
import ../pictures/ink
import ../player { color_in }

with test_tabs

test "the help opens by itself only on the first visit" {
  tab = open_tab("/")
  expect tab.is_visible(role(:dialog, "How to play"))
  tab.press("escape")
  tab.reload()
  expect tab.count(role(:dialog)) == 0
  tab.click(role(:button, "How to play"))
  expect tab.is_visible(role(:dialog, "How to play"))
}

test "the sample's red jacket vanishes in the shot without red" {
  tab = open_tab("/")
  expect color_in(tab, ".television", 10.0, 50.0) == ink.of(:lit(:red))
  tab.click(css(".help .removals .red"))
  expect color_in(tab, ".television", 10.0, 50.0) == ink.of(:lit(:green))
}
