import test_tabs { css }
import ../test_helpers/player { open_saved, paint }

with test_tabs

test "the forecast isn't told until the show is solved" {
  tab = open_saved("monday", "GYG RRR GRG  GGG GGG YYY  BB. BBB BBB")
  expect not tab.has_text(css("main"), "Sunshine, showers")
  paint(tab, "map", "..Y")
  expect tab.has_text(css("main"), "Sunshine, showers")
}
