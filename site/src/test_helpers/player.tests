// What a player does and sees, for the page tests.
import test_tabs { BoundingBox, BrowserTab, TestColor, css, open_blank_tab, open_tab, role }
import ../pictures/ink
import ../rules/stack { Color }
import ./saves { attempt, day, save_of, saved_key }

// The forecaster's cells, before any is painted.
pub const blank_tuesday = ".... .... .... ...."
pub const late_1 = "...... ...B.G ...... ...... ...... ..BR.."

pub fn open_game() -> BrowserTab {
  tab = open_tab("/")
  tab.click("Start painting")
  tab
}

// The help is still open.
pub fn visit_on_touch_screen(width: Int, height: Int) -> BrowserTab {
  tab = open_blank_tab()
  tab.add_touch_screen()
  tab.resize(width, height)
  tab.visit("/")
  tab
}

pub fn open_touch_screen(width: Int, height: Int) -> BrowserTab {
  tab = visit_on_touch_screen(width, height)
  tab.tap("Start painting")
  tab
}

// Opens a day's show with this painting and any crosses, and with no cursor in the way.
pub fn open_saved(day_name: Str, drawing: Str, crosses: Str = "") -> BrowserTab {
  show = day(day_name)
  tab = open_blank_tab()
  tab.store(:local, saved_key, save_of([attempt(show, drawing, crosses: crosses)], show: show))
  tab.visit("/")
  tab
}

pub fn sheet(layer: Str) -> Text { css(".layer.{layer} .sheet") }

// A layer's rows, with the first letter of each color and a dot for each blank.
pub fn cells(tab: BrowserTab, layer: Str) -> Text {
  label = tab.attribute(css(".layer.{layer} canvas"), "aria-label") else panic("there's no label")
  label
    .replace(" ", "")
    .replace(";", " ")
    .replace("blank", ".")
    .replace("green", "G")
    .replace("blue", "B")
    .replace("red", "R")
    .replace("yellow", "Y")
}

pub fn front(tab: BrowserTab) -> Text { cells(tab, "forecaster") }

// All three layers, from front to back, with two spaces between them.
pub fn all_cells(tab: BrowserTab) -> Text {
  ["forecaster", "desk", "map"].map(layer => cells(tab, layer)).join("  ")
}

// The middle of a cell, in pixels. Rows and columns are numbered from 1, as the page says them.
pub fn middle(tab: BrowserTab, layer: Str, row: Int, column: Int) -> (F64, F64) {
  pitch = tab.bounding_box(sheet(layer)).width / F64(cells(tab, layer).words().list().size)
  ((F64(column) - 0.5) * pitch, (F64(row) - 0.5) * pitch)
}

pub fn cell_box(tab: BrowserTab, layer: Str, row: Int, column: Int) -> BoundingBox {
  whole = tab.bounding_box(sheet(layer))
  pitch = whole.width / F64(cells(tab, layer).words().list().size)
  BoundingBox {
    x: whole.x + F64(column - 1) * pitch,
    y: whole.y + F64(row - 1) * pitch,
    width: pitch,
    height: pitch,
  }
}

pub fn is_in_window(box: BoundingBox, width: Int, height: Int) -> Bool {
  0.0 <= box.x <= F64(width) - box.width and 0.0 <= box.y <= F64(height) - box.height
}

// On air's picture and buttons are inside the window, and the dialog's own edges don't cut them
// off.
pub fn expect_picture_in_view(tab: BrowserTab, width: Int, height: Int) {
  dialog = tab.bounding_box(css(".on-air"))
  expect is_in_window(dialog, width, height)
  for part in tab.bounding_boxes(css(".on-air :is(.television, footer)")) {
    expect dialog.y <= part.y and part.y + part.height <= dialog.y + dialog.height
    expect dialog.x <= part.x and part.x + part.width <= dialog.x + dialog.width
  }
}

pub fn move_to(tab: BrowserTab, layer: Str, row: Int, column: Int) {
  (x, y) = middle(tab, layer, row, column)
  tab.point_at(sheet(layer), x, y)
}

pub fn dab(tab: BrowserTab, layer: Str, row: Int, column: Int) {
  move_to(tab, layer, row, column)
  tab.pointer_down()
  tab.pointer_up()
}

// Places are in pixels from the layer's top left. The mouse goes to each in one move, and a finger
// in eight, so it makes the slow drag along the mouse's line.
pub fn drag(tab: BrowserTab, layer: Str, places: [(F64, F64)], is_touch: Bool = false) {
  (start_x, start_y) = places[0]
  if is_touch {
    tab.finger_down(sheet(layer), start_x, start_y)
    for (x, y) in places[1..] { tab.finger_move(sheet(layer), x, y) }
    tab.finger_up()
  } else {
    tab.point_at(sheet(layer), start_x, start_y)
    tab.pointer_down()
    for (x, y) in places[1..] { tab.point_at(sheet(layer), x, y) }
    tab.pointer_up()
  }
}

// Drags the mouse through the middles of these rows and columns.
pub fn drag_through(tab: BrowserTab, layer: Str, stops: [(Int, Int)]) {
  drag(tab, layer, stops.map(((row, column)) => middle(tab, layer, row, column)))
}

// Clicks or taps a point of the window, whatever is there, even a disabled button.
pub fn press_at(tab: BrowserTab, x: F64, y: F64, is_touch: Bool) {
  topmost = css(if tab.count(role(:dialog)) > 0 { "dialog" } else { "html" })
  origin = tab.bounding_box(topmost)
  if is_touch {
    tab.finger_down(topmost, x - origin.x, y - origin.y)
    tab.finger_up()
  } else {
    tab.point_at(topmost, x - origin.x, y - origin.y)
    tab.pointer_down()
    tab.pointer_up()
  }
}

pub fn press_middle(tab: BrowserTab, box: BoundingBox, is_touch: Bool) {
  press_at(tab, box.x + box.width / 2.0, box.y + box.height / 2.0, is_touch)
}

pub fn enter_number(tab: BrowserTab, typed: Str) {
  tab.type("Late show number", typed)
  tab.press("enter")
}

// The color at a point of a canvas, whose coordinates are percentages of its width.
pub fn color_in(tab: BrowserTab, panel: Str, x: F64, y: F64) -> Text {
  canvas = css("{panel} canvas")
  scale = tab.bounding_box(canvas).width / 100.0
  hex(tab.color_at(canvas, x * scale, y * scale))
}

pub fn hex(color: TestColor) -> Text { "#{color.r.hex(2)}{color.g.hex(2)}{color.b.hex(2)}" }

// The first letters of the colors that are crossed out in one of Monday's cells, as they're read
// from the canvas. A cross has a white stroke through its middle, and its own color beside that.
pub fn crosses(tab: BrowserTab, layer: Str, row: Int, column: Int) -> Text {
  var letters = ""
  for i, color in Color.all {
    x = (F64(column) - 0.5) * 33.33 + if i % 2 == 0 { -7.6 } else { 7.6 }
    y = (F64(row) - 0.5) * 33.33 + if i < 2 { -7.6 } else { 7.6 }
    if color_in(tab, ".layer.{layer}", x, y) == ink.white {
      expect color_in(tab, ".layer.{layer}", x - 2.2, y + 0.3) == ink.of(:lit(color))
      letters.push("GBRY"[i])
    }
  }

  letters
}

// The crosses on the forecaster's first row, and then on the first cell of its second.
pub fn corner_crosses(tab: BrowserTab) -> List<Text> {
  [(1, 1), (1, 2), (1, 3), (2, 1)].map(((row, column)) => crosses(tab, "forecaster", row, column))
}

// Paints the cells of a layer that have letters in the drawing, which is written as `cells` gives
// it.
pub fn paint(tab: BrowserTab, layer: Str, drawing: Str) {
  for row, letters in drawing.words().list() {
    for column, letter in letters.bytes {
      brush = "GBRY".bytes.find(letter) else continue
      tab.press("{brush + 1}")
      dab(tab, layer, row + 1, column + 1)
    }
  }
}

// Gives each of these colors' brushes one dab on a cell. The pencil has to be on.
pub fn cross_out(tab: BrowserTab, layer: Str, row: Int, column: Int, letters: Str) {
  for letter in letters.bytes {
    tab.press("{("GBRY".bytes.find(letter) else panic("it isn't a color")) + 1}")
    dab(tab, layer, row, column)
  }
}

// The desk's three crosses are wrong, and so are the map's four.
pub fn open_crossed() -> BrowserTab {
  tab = open_game()
  tab.press("p")
  cross_out(tab, "forecaster", 1, 1, "BRY")
  cross_out(tab, "forecaster", 1, 3, "BR")
  cross_out(tab, "desk", 3, 1, "GBY")
  cross_out(tab, "map", 1, 1, "GBRY")
  tab
}

// Gives the open show something for Undo, Redo, Start over and Fill in to do.
pub fn enable_every_move(tab: BrowserTab) {
  tab.press_in(sheet("forecaster"), "p")
  cross_out(tab, "forecaster", 3, 3, "BRY")
  tab.press("p")
  paint(tab, "forecaster", "... ... RR.")
  for key in ["z", "1"] { tab.press(key) }
}

// This leaves just the top right corner of Monday's map, which is yellow.
pub fn nearly_solve_monday(tab: BrowserTab) {
  paint(tab, "forecaster", "GYG RRR GRG")
  paint(tab, "desk", ".G. GGG YYY")
  paint(tab, "map", "B.. ... ...")
}

pub fn solve_by_hints(tab: BrowserTab) {
  while tab.is_enabled("Hint") {
    tab.click("Hint")
    tab.click("Paint it")
  }
}

pub fn has_no_steps(tab: BrowserTab) -> Bool { tab.is_disabled("Undo") and tab.is_disabled("Redo") }

pub fn is_pencil_on(tab: BrowserTab) -> Bool { tab.attribute("Pencil", "aria-pressed") == "true" }

pub fn warns(tab: BrowserTab) -> Bool {
  tab.texts(role(:alert)).any(text => text.starts_with("Not saved"))
}
