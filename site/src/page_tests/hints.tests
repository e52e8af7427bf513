// What a hint says and does, and that it comes into view.
import random { Rng }
import test_tabs { BrowserTab, css, role, wait }
import ../pictures/ink
import ../shows/week { Day }
import ../test_helpers/player {
  all_cells, cell_box, cells, color_in, corner_crosses, cross_out, crosses, dab, is_in_window,
  open_crossed, open_game, open_saved, open_touch_screen, paint, sheet, warns,
}

with test_tabs

test "a hint gives its reasons, rings them, and paints only when asked" {
  tab = open_game()
  tab.click("Hint")
  expect tab.texts(css(".hint")) == ["Forecaster, row 1, column 1 has to be green."]
  expect tab.texts(css(".message li")) == [
    "Not blue: in the shot without red, row 1 has no blue.",
    "Not red: in the shot without green, row 1 has no red.",
    "Not yellow: in the shot without blue, column 1 has no yellow.",
  ]

  // The ring on row 1's red count is in the shot without green, and not the one without yellow.
  expect color_in(tab, ".monitor.green", 78.75, 6.87) == ink.hint
  expect color_in(tab, ".monitor.yellow", 78.75, 6.87) != ink.hint
  expect color_in(tab, ".forecaster", 26.67, 16.67) == ink.hint
  expect color_in(tab, ".desk", 26.67, 16.67) != ink.hint

  expect cells(tab, "forecaster") == "... ... ..."
  tab.click("Paint it")
  expect cells(tab, "forecaster") == "G.. ... ..." and tab.count(css(".hint")) == 0
}

test "a hint explains a color that would let the map show through" {
  tab = open_game()
  paint(tab, "forecaster", "GYG RRR GRG")
  tab.press("h")
  expect tab.texts(css(".message li")) == [
    "Not blue: in the shot without yellow, row 1 has no blue.",
    "Not red: in the shot without yellow, row 1 has no red.",
    "Not yellow: it would show blue, but in the shot without yellow, row 1 has no blue.",
  ]
}

test "a hint points out a mistake, and goes when the painting or the show changes" {
  tab = open_game()
  paint(tab, "desk", "... ..R")
  tab.click("Hint")
  expect tab.texts(css(".hint")) == ["Desk, row 2, column 3 is the wrong color."]
  tab.click("Wipe it")
  expect cells(tab, "desk") == "G.G ... ..."
  tab.click("Hint")
  tab.click("Undo")
  expect tab.count(css(".hint")) == 0
  tab.click("Hint")
  tab.click("Sunday")
  expect tab.count(css(".hint")) == 0
}

test "a hint takes the place of the overrun counts, and the opening advice then comes back" {
  tab = open_game()
  opening = tab.texts(css(".message p"))
  expect opening[0].starts_with("Start with the forecaster.")
  dab(tab, "forecaster", 1, 2)
  expect tab.texts(css(".alarm")) == ["1 count is overrun."]
  tab.click("Hint")
  expect tab.texts(css(".message p")) == ["Forecaster, row 1, column 2 is the wrong color."]
  tab.click("Wipe it")
  expect tab.texts(css(".message p")) == opening
}

test "hints alone solve a show" {
  set_time_limit(120s)
  tab = open_game()
  for _ in 0..18 {
    tab.click("Hint")
    tab.click("Paint it")
  }

  expect tab.is_disabled("Hint")
  wait(1s)
  expect tab.is_visible(role(:dialog, "On air"))
}

test "a hint names a count that the player has filled" {
  tab = open_game()
  paint(tab, "forecaster", ".Y.")
  tab.click("Hint")
  expect tab.texts(css(".message li")).last()
    == "Not yellow: in the shot without blue, row 1 already has its 1 yellow."
}

test "a hint names and rings its own cell" {
  tab = open_saved("monday", "GYG RRR G..  G.G ... ...  .B. BBB BBB")
  tab.click("Hint")
  expect tab.texts(css(".hint")) == ["Forecaster, row 3, column 2 has to be red."]
  expect color_in(tab, ".forecaster", 60.0, 83.33) == ink.hint
  expect color_in(tab, ".forecaster", 93.33, 50.0) != ink.hint
}

test "hints mend the paint, then the crosses, and then go on, with the pencil on or off" {
  set_time_limit(120s)
  tab = open_crossed()
  for key in ["f", "z", "y"] { tab.press(key) }
  if each(true, false) { tab.press("p") }
  for (words, button) in [
    ("Desk, row 3, column 1 is the wrong color.", "Wipe it"),
    ("Desk, row 3, column 1 has its own color crossed out.", "Clear it"),
    ("Map, row 1, column 1 has its own color crossed out.", "Clear it"),
    ("Forecaster, row 1, column 2 has to be yellow.", "Paint it"),
  ] {
    tab.click("Hint")
    expect tab.texts(css(".hint")) == [words]
    tab.click(button)
  }

  expect all_cells(tab) == "GY. ... ...  G.G ... ...  .B. BBB BBB"
    and corner_crosses(tab) == ["", "", "BR", ""]
  expect crosses(tab, "desk", 3, 1) == "" and crosses(tab, "map", 1, 1) == ""
}

test "a hint to clear rings its cell, and goes when a cross changes" {
  tab = open_game()
  tab.press("p")
  cross_out(tab, "desk", 2, 1, "G")
  tab.press("h")
  expect color_in(tab, ".desk", 26.67, 50.0) == ink.hint
  tab.press("p")
  expect tab.is_visible("Clear it")
  tab.press("p")
  cross_out(tab, "forecaster", 1, 1, "R")
  expect tab.count(css(".hint")) == 0
}

test "H moves the focus to the hint's layer, and the button keeps it" {
  tab = open_game()
  tab.press_in("Hint", "enter")
  expect tab.is_visible("Paint it") and tab.is_focused("Hint")
  tab.press("h")
  expect tab.is_focused(sheet("forecaster"))
}

test "the keys paint the layer that a hint points to" {
  tab = open_game()
  tab.focus(sheet("map"))
  for key in ["h", "1", "space"] { tab.press(key) }
  expect cells(tab, "forecaster") == "G.. ... ..." and cells(tab, "map") == ".B. BBB BBB"
}

// The hint's words, its button and the cell that it names are all in the window, and uncovered.
fn expect_hint_in_view(tab: BrowserTab, width: Int, height: Int) {
  said = tab.texts(css(".hint"))[0].replace(",", "").lower_ascii()
  [layer, "row", row, "column", column, ..] = said.words().list() else panic("it names a cell")
  cell =
    cell_box(tab, layer, row.to_int() else panic("a row"), column.to_int() else panic("a column"))
  parts = tab.bounding_boxes(css(".message :is(p, li, button)")) + [cell]
  expect parts.size == if said.contains("has to be") { 6 } else { 3 }
  for i, part in parts {
    expect is_in_window(part, width, height)
    expect not parts[..i].any(other => other.overlaps(part))
  }

  expect not tab.bounding_boxes(css(".caption, .controls")).any(box => box.overlaps(cell))
  if warns(tab) {
    warning = tab.bounding_box(css(".not-saved"))
    expect not parts.any(part => part.overlaps(warning))
  }
}

test "a tap on Hint brings its words, its button and its cell into view" {
  set_time_limit(120s)
  (width, height) = each((390, 664), (360, 640), (640, 360), (844, 390), (768, 1024))
  tab = open_touch_screen(width, height)
  tab.tap("Sunday")
  tab.tap("Hint")
  expect tab.texts(css(".hint")) == ["Forecaster, row 1, column 1 has to be blue."]
  expect tab.is_visible("Paint it")
  expect_hint_in_view(tab, width, height)
}

test "H brings the hint into view, and the keys then paint its cell" {
  (width, height) = each((800, 700), (1366, 650))
  tab = open_game()
  tab.resize(width, height)
  tab.click("Sunday")
  tab.press("h")
  expect tab.texts(css(".hint")) == ["Forecaster, row 1, column 1 has to be blue."]
  expect_hint_in_view(tab, width, height)
  tab.press("2")
  tab.press("space")
  expect cells(tab, "forecaster").starts_with("B...... ")
}

test "a hint to wipe the last row is in view on a phone that's on its side" {
  tab = open_touch_screen(844, 390)
  tab.tap("Sunday")
  dab(tab, "forecaster", 7, 7)

  // Hint scrolls to just where that press was, and would count as its second half without a pause.
  wait(1s)
  tab.tap("Hint")
  expect tab.texts(css(".hint")) == ["Forecaster, row 7, column 7 is the wrong color."]
  expect tab.is_visible("Wipe it")
  expect_hint_in_view(tab, 844, 390)
}

test "a hint to clear a cell is in view on a phone, either way up" {
  (width, height) = each((360, 640), (640, 360))
  tab = open_touch_screen(width, height)
  for button in ["Sunday", "Pencil", "Paint blue"] { tab.tap(button) }
  tab.scroll_by(css("main"), 0.0, tab.bounding_box(sheet("forecaster")).y - 50.0)
  tab.finger_down(sheet("forecaster"), 15.0, 15.0)
  tab.finger_up()
  tab.tap("Hint")
  expect tab.texts(css(".hint")) == ["Forecaster, row 1, column 1 has its own color crossed out."]
  expect tab.is_visible("Clear it")
  expect_hint_in_view(tab, width, height)
}

// The tightest windows of each layout, and a roomy one.
const windows = [(360, 640), (560, 640), (640, 360), (959, 480), (960, 360), (1920, 1080)]

// Asks from anywhere on the page, in any of the three ways.
fn ask_somehow(tab: BrowserTab, edit rng: Rng) {
  tab.scroll_by(css(".caption"), 0.0, F64(rng.below(2400) - 1600))
  match rng.below(3) {
    0 => tab.click("Hint")
    1 => tab.tap("Hint")
    else => tab.press("h")
  }
}

// Monday has the largest cells, and its hints go through all three layers. All but the first have
// to share the window with the warning.
test "each hint that solves Monday is in view, however it's asked for" {
  set_time_limit(120s)
  (width, height) = windows[each(0..windows.size)]
  tab = open_touch_screen(width, height)
  tab.set_storage_full(true)
  var rng = random.new(width)
  for _ in 0..18 {
    ask_somehow(tab, edit rng)
    expect_hint_in_view(tab, width, height)
    tab.click("Paint it")
  }
}

test "each kind of hint is in view on every show, in windows of any size" {
  set_time_limit(120s)
  var rng = random.new(each(1, 2))
  tab = open_touch_screen(800, 600)
  for show in Day.all.map(day => Text(day.label)) + ["Late show"] {
    (width, height) = if rng.below(2) == 0 {
      (360 + rng.below(600), 640 + rng.below(500))
    } else {
      (640 + rng.below(900), 360 + rng.below(400))
    }

    tab.resize(width, height)
    tab.click(show)
    ask_somehow(tab, edit rng)
    expect_hint_in_view(tab, width, height)

    // The keys give the marked cell a wrong color, and its hint is asked for twice.
    wrong = if tab.texts(css(".hint b")) == ["green"] { "2" } else { "1" }
    for key in ["h", wrong, "space"] { tab.press(key) }
    for _ in 0..2 {
      ask_somehow(tab, edit rng)
      expect tab.is_visible("Wipe it")
      expect_hint_in_view(tab, width, height)
    }

    // Then they wipe it, and cross out every color.
    for key in "h delete p 1 space 2 space 3 space 4 space p".words() { tab.press(key) }
    ask_somehow(tab, edit rng)
    expect tab.is_visible("Clear it")
    expect_hint_in_view(tab, width, height)
  }
}
