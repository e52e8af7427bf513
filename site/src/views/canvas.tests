import test_tabs { css, wait }
import ../player { open_game }

with test_tabs

test "a shot is redrawn sharply when the window moves to a finer screen" {
  tab = open_game()
  shot = css(".monitor.red canvas")
  expect tab.attribute(shot, "width") == "255"
  tab.resize(1280, 800, pixel_ratio: 2.0)
  wait(100ms)
  expect tab.attribute(shot, "width") == "510"
}
