// How to play.
import test_tabs { css, open_blank_tab, open_tab, role }
import ../pictures/ink
import ../test_helpers/player { color_in, open_saved }

with test_tabs

test "the help opens by itself only on the first visit" {
  tab = open_tab("/")
  expect tab.is_visible(role(:dialog, "How to play"))
  tab.press("escape")
  tab.reload()
  expect tab.count(role(:dialog)) == 0
  tab.click(role(:button, "How to play"))
  expect tab.is_visible(role(:dialog, "How to play"))
}

test "the sample's red jacket vanishes in the shot without red" {
  tab = open_tab("/")
  expect color_in(tab, ".television", 10.0, 50.0) == ink.of(:lit(:red))
  tab.click(css(".help .removals .red"))
  expect color_in(tab, ".television", 10.0, 50.0) == ink.of(:lit(:green))
}

test "the help promises a cell with one color left only while there's no mistake" {
  // The map's yellow is in the wrong corner, so the counts leave no color for the last blank.
  tab = open_saved("monday", "GYG RRR GRG  GGG GGG YYY  YB. BBB BBB")
  tab.click("Hint")
  expect tab.count(css(".hint")) == 1 and tab.count(css(".message li")) == 0
  tab.click(role(:button, "How to play"))
  expect tab.has_text(css(".lesson"), "while your painting has no mistake, there's always a cell")
}

test "the help explains the pencil and Fill in, lists their keys, and fits a laptop's window" {
  tab = open_tab("/")
  tab.resize(1366, 768)
  expect tab.has_text(css(".lesson"), "With the Pencil on, a brush crosses its color out")
  expect tab.has_text(css(".lesson"), "Fill in paints every cell that your crosses leave one color")
  (dialog, lesson) = (tab.bounding_box(css(".help")), tab.bounding_box(css(".lesson")))
  expect dialog.y <= lesson.y and lesson.y + lesson.height <= dialog.y + dialog.height
  tab.click(css(".lesson summary"))
  expect tab.has_text(css(".lesson dl"), "Pencil") and tab.has_text(css(".lesson dl"), "Fill in")
}

test "the help opens at its heading in a window that's too short for it" {
  tab = open_blank_tab()
  tab.resize(1280, 580)
  tab.visit("/")
  expect tab.bounding_box(css(".lesson h2")).y >= tab.bounding_box(css(".help")).y
}
