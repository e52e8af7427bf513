import test_tabs { BrowserTab, css }
import ../test_helpers/plain
import ../test_helpers/player { dab, hex, open_game, open_saved }

with test_tabs

test "the side view says what the camera sees at the cursor" {
  tab = open_game()
  expect tab.texts(css(".sight")) == ["Point at a cell to look through it."]
  dab(tab, "forecaster", 1, 1)
  expect tab.texts(css(".sight")) == ["The map is blank here."]
  dab(tab, "map", 1, 1)
  expect tab.texts(css(".sight")) == ["Nothing is left here, so it's black."]
  tab.click("Paint blue")
  dab(tab, "map", 1, 1)
  expect tab.texts(css(".sight")) == ["The camera sees the map's blue."]
  tab.click("Remove red")
  expect tab.texts(css(".sight")) == ["The camera sees the forecaster's green."]
}

test "pointing at a shot turns the side view to it, and moves the cursor" {
  tab = open_game()
  tab.point_at(css(".monitor.yellow canvas"), 10.0, 80.0)
  expect tab.attribute("Remove yellow", "aria-pressed") == "true"
  expect tab.texts(css(".cursor")) == ["Forecaster, row 2, column 1: blank"]
}

test "each show starts with its own backdrop removed" {
  tab = open_game()
  tab.click("Remove red")
  tab.click("Thursday")
  expect tab.attribute("Remove blue", "aria-pressed") == "true"
}

test "each button that removes a color has that color's symbol" {
  tab = open_game()
  for color in Color.all {
    expect tab.attribute(css(".side-view .{color.name} path"), "d") == ink.symbol(:lit(color))
  }
}

// The side view of a 3 by 3 show, read from its canvas. A cell is the letter of its color, or a dot
// if it's blank, or a dash if it's see-through.
fn seen_from_the_side(tab: BrowserTab) -> Text {
  canvas = css(".side-view canvas")
  scale = tab.bounding_box(canvas).width / 100.0
  var letters = ""
  for i in 0..27 {
    (depth, down, across) = (F64(i / 9), (F64(i / 3 % 3) + 0.5) / 3.0, (F64(i % 3) + 0.5) / 3.0)
    x = 7.0 + 34.0 * across + 29.0 * depth
    y = 19.0 + 55.0 * down + 15.0 * across - 8.0 * depth
    color = tab.color_at(canvas, x * scale, y * scale)
    paint = "GBRY".bytes.first_where(letter => ink.of(plain.pixel_named(letter)) == hex(color))
    letters.push_char(Char(if color.a < 128 { '-' } else { paint else '.' }))
    if i % 3 == 2 {
      letters.add(if i % 9 == 8 { "  " } else { " " })
    }
  }

  letters.trim()
}

test "the side view starts with just the given cells" {
  tab = open_game()
  expect seen_from_the_side(tab) == "... ... ...  -.- ... ...  .B. BBB BBB"
  tab.click("Remove red")
  expect seen_from_the_side(tab) == "... ... ...  G.G ... ...  .B. BBB BBB"
}

test "the side view shows the painting, mistakes and all, and never the answer" {
  tab = open_saved("monday", "RB. G.Y .YB  GRG .B. RG.  YB. BBB BBB")
  expect seen_from_the_side(tab) == "RB. -.Y .YB  -R- .B. R-.  YB. BBB BBB"
  tab.click("Remove blue")
  expect seen_from_the_side(tab) == "R-. G.Y .Y-  GRG .-. RG.  Y-. --- ---"
}
