import test_tabs { css, wait }
import ../test_helpers/player { open_game }

with test_tabs

test "a shot is redrawn sharply when the window moves to a finer screen" {
  tab = open_game()
  shot = css(".monitor.red canvas")
  expect tab.attribute(shot, "width") == "255"
  tab.resize(1280, 800, pixel_ratio: 2.0)
  wait(100ms)
  expect tab.attribute(shot, "width") == "510"
}

test "every canvas has one pixel for each of the screen's, however the window and screen change" {
  tab = open_game()
  for (width, ratio) in [(1280, 1.5), (1280, 3.0), (600, 3.0), (600, 1.0), (600, 1.1), (600, 2.0)] {
    tab.resize(width, 800, pixel_ratio: ratio)
    wait(100ms)
    for panel in [".monitor.green", ".layer.forecaster", ".layer.map", ".side-view"] {
      canvas = css("{panel} canvas")
      pixels = tab.attribute(canvas, "width")?.to_float() else panic("a canvas has a width")

      // A canvas's size is rounded to the page's pixels first, and then down to the screen's.
      expect (pixels - tab.bounding_box(canvas).width * ratio).abs() <= ratio / 2.0 + 1.0
    }
  }
}
