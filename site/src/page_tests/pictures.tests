// What the layers, the shots and the side view show, and what's said of them.
import test_tabs { BrowserTab, css, wait }
import ../pictures/ink
import ../rules/stack { Color }
import ../test_helpers/plain
import ../test_helpers/player { cells, color_in, dab, hex, move_to, open_game, open_saved }
import ../test_helpers/reader { digit_at, symbol_at }

with test_tabs

test "a painted cell shows on its layer, and in every shot that keeps its color" {
  tab = open_game()
  tab.click("Paint red")
  dab(tab, "forecaster", 2, 1)
  expect cells(tab, "forecaster") == "... R.. ..."
  expect tab.texts(css(".blanks")) == ["8 to paint", "7 to paint", "2 to paint"]
  red = ink.of(:lit(:red))
  expect color_in(tab, ".forecaster", 6.0, 50.0) == red
  expect color_in(tab, ".forecaster", 50.0, 6.0) == ink.blank
  for shot in [".monitor.green", ".monitor.blue", ".monitor.yellow"] {
    expect color_in(tab, shot, 3.5, 32.0) == red
  }

  expect color_in(tab, ".monitor.red", 3.5, 32.0) != red

  tab.click("Paint yellow")
  dab(tab, "desk", 2, 1)
  expect color_in(tab, ".monitor.red", 3.5, 32.0) == ink.of(:lit(:yellow))
  expect color_in(tab, ".monitor.green", 3.5, 32.0) == red
}

test "a shot's description says how much of each count is showing" {
  tab = open_game()
  dab(tab, "forecaster", 1, 1)
  label = tab.attribute(css(".monitor.blue canvas"), "aria-label") else ""
  expect label.starts_with(
    "Without blue, row 1 has 2 green (1 showing), 1 yellow; row 2 has 3 red;"
  )
}

test "the cursor is drawn on every layer and every shot" {
  tab = open_game()
  move_to(tab, "desk", 2, 3)
  expect color_in(tab, ".forecaster", 83.0, 34.2) == ink.white
  expect color_in(tab, ".monitor.red", 53.0, 21.75) == ink.white
  expect color_in(tab, ".monitor.red", 32.0, 43.1) != ink.white
}

test "the caption counts the lines that show too much of a color" {
  tab = open_game()
  tab.click("Paint yellow")
  dab(tab, "forecaster", 1, 2)
  expect tab.count(css(".alarm")) == 0

  // Row 1 now has one yellow too many without blue and without red, and so has column 1.
  dab(tab, "forecaster", 1, 1)
  expect tab.texts(css(".alarm")) == ["4 counts are overrun."]
}

// The pictures are largest in a large window, which makes them easiest to read.
fn open_large(day: Str, painting: Str) -> BrowserTab {
  tab = open_saved(day, painting)
  tab.resize(1920, 1200, pixel_ratio: 2.0)
  tab
}

fn lane_middle(lane: Int) -> F64 { 70.25 + 8.5 * F64(lane) }

// The digits in a lane, for each row and then each column.
fn read_lane(tab: BrowserTab, shot: Str, size: Size, lane: Int) -> List<Int> {
  var digits = List<Int>()
  for line in 0..2 * size {
    (along, across) = ((F64(line % size) + 0.5) * 64.0 / F64(size), lane_middle(lane))
    (x, y) = if line < size { (across, along) } else { (along, across) }
    digits.push(digit_at(tab, shot, x, y))
  }

  digits
}

const sunday = "BBBBBBB BBBBBBB BBBBBBB BYBYBYB BBRRRBB BBBRBBB BBRBRBB  "
  + "BBBBBBB BBBBBBB BBBBBBB BBBBBBB BBYGYBB YBBGBBY GGGGGGG  "
  + "BRRRRRB RYYYYYR YGGGGGY GBBBBBG GBRYRBG BBYRYBB YRGBGRY"

// This shot has every digit that a count can be.
test "the digits on Sunday's shot without green are the counts of its hidden layers" {
  set_time_limit(120s)
  tab = open_large("sunday", "")
  var seen = Set<Int>()
  for lane, kind in plain.kinds('G') {
    digits = read_lane(tab, ".monitor.green", 7, lane)
    expect digits == plain.counts(plain.shot(sunday, 'G'), 7, kind)
    for digit in digits { seen.add(digit) }
  }

  expect seen.size == 8
}

test "a count keeps its digit whether it's short, met or overrun" {
  set_time_limit(120s)
  tab = open_large("monday", "YY. RRR ...  G.G ... ...  .B. BBB BBB")
  shot = ".monitor.blue"

  // The lanes are green, red, yellow and black. Row 1 is short of green, and has too much yellow.
  expect read_lane(tab, shot, 3, 0) == [2, 0, 2, 2, 0, 2]
  expect read_lane(tab, shot, 3, 1) == [0, 3, 1, 1, 2, 1]
  expect read_lane(tab, shot, 3, 2) == [1, 0, 0, 0, 1, 0]
  expect color_in(tab, shot, lane_middle(0) - 2.8, 10.67) == ink.of(:lit(:green))
  expect color_in(tab, shot, lane_middle(2) - 2.8, 10.67) == ink.white
}

test "each shot's lanes have the symbols of the three colors that it keeps, and then black's" {
  set_time_limit(120s)
  tab = open_large("monday", "")
  for (shot, kinds) in [("green", "BRYK"), ("blue", "GRYK"), ("red", "GBYK"), ("yellow", "GBRK")] {
    for lane, kind in kinds.bytes {
      (panel, middle) = (".monitor.{shot}", lane_middle(lane))
      expect symbol_at(tab, panel, middle, middle) == kind

      // This point is inside all five symbols.
      expect color_in(tab, panel, middle, middle + 0.9) == ink.legible(plain.pixel_named(kind))
    }
  }
}

test "the side view says what the camera sees at the cursor" {
  tab = open_game()
  expect tab.texts(css(".sight")) == ["Point at a cell to look through it."]
  dab(tab, "forecaster", 1, 1)
  expect tab.texts(css(".sight")) == ["The map is blank here."]
  dab(tab, "map", 1, 1)
  expect tab.texts(css(".sight")) == ["Nothing is left here, so it's black."]
  tab.click("Paint blue")
  dab(tab, "map", 1, 1)
  expect tab.texts(css(".sight")) == ["The camera sees the map's blue."]
  tab.click("Remove red")
  expect tab.texts(css(".sight")) == ["The camera sees the forecaster's green."]
}

test "pointing at a shot turns the side view to it, and moves the cursor" {
  tab = open_game()
  tab.point_at(css(".monitor.yellow canvas"), 10.0, 80.0)
  expect tab.attribute("Remove yellow", "aria-pressed") == "true"
  expect tab.texts(css(".cursor")) == ["Forecaster, row 2, column 1: blank"]
}

test "each show starts with its own backdrop removed" {
  tab = open_game()
  tab.click("Remove red")
  tab.click("Thursday")
  expect tab.attribute("Remove blue", "aria-pressed") == "true"
}

test "each button that removes a color has that color's symbol" {
  tab = open_game()
  for color in Color.all {
    expect tab.attribute(css(".side-view .{color.name} path"), "d") == ink.symbol(:lit(color))
  }
}

// The side view of a 3 by 3 show, read from its canvas. A cell is the letter of its color, or a dot
// if it's blank, or a dash if it's see-through.
fn seen_from_the_side(tab: BrowserTab) -> Text {
  canvas = css(".side-view canvas")
  scale = tab.bounding_box(canvas).width / 100.0
  var letters = ""
  for i in 0..27 {
    (depth, down, across) = (F64(i / 9), (F64(i / 3 % 3) + 0.5) / 3.0, (F64(i % 3) + 0.5) / 3.0)
    x = 7.0 + 34.0 * across + 29.0 * depth
    y = 19.0 + 55.0 * down + 15.0 * across - 8.0 * depth
    color = tab.color_at(canvas, x * scale, y * scale)
    paint = "GBRY".bytes.first_where(letter => ink.of(plain.pixel_named(letter)) == hex(color))
    letters.push_char(Char(if color.a < 128 { '-' } else { paint else '.' }))
    if i % 3 == 2 {
      letters.add(if i % 9 == 8 { "  " } else { " " })
    }
  }

  letters.trim()
}

test "the side view starts with just the given cells" {
  tab = open_game()
  expect seen_from_the_side(tab) == "... ... ...  -.- ... ...  .B. BBB BBB"
  tab.click("Remove red")
  expect seen_from_the_side(tab) == "... ... ...  G.G ... ...  .B. BBB BBB"
}

test "the side view shows the painting, mistakes and all, and never the answer" {
  tab = open_saved("monday", "RB. G.Y .YB  GRG .B. RG.  YB. BBB BBB")
  expect seen_from_the_side(tab) == "RB. -.Y .YB  -R- .B. R-.  YB. BBB BBB"
  tab.click("Remove blue")
  expect seen_from_the_side(tab) == "R-. G.Y .Y-  GRG .-. RG.  Y-. --- ---"
}

test "a shot is redrawn sharply when the window moves to a finer screen" {
  tab = open_game()
  shot = css(".monitor.red canvas")
  expect tab.attribute(shot, "width") == "255"
  tab.resize(1280, 800, pixel_ratio: 2.0)
  wait(100ms)
  expect tab.attribute(shot, "width") == "510"
}

test "every canvas has one pixel for each of the screen's, however the window and screen change" {
  tab = open_game()
  for (width, ratio) in [(1280, 1.5), (1280, 3.0), (600, 3.0), (600, 1.0), (600, 1.1), (600, 2.0)] {
    tab.resize(width, 800, pixel_ratio: ratio)
    wait(100ms)
    for panel in [".monitor.green", ".layer.forecaster", ".layer.map", ".side-view"] {
      canvas = css("{panel} canvas")
      pixels = tab.attribute(canvas, "width")?.to_float() else panic("a canvas has a width")

      // A canvas's size is rounded to the page's pixels first, and then down to the screen's.
      expect (pixels - tab.bounding_box(canvas).width * ratio).abs() <= ratio / 2.0 + 1.0
    }
  }
}
