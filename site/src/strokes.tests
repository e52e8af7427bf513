// Which cells a drag takes.
import test_tabs { BrowserTab, css }
import ./player { cells, move_to, open_touch_screen, paint, sheet }

with test_tabs

// A cell is 30 pixels wide here.
fn open_sunday() -> BrowserTab {
  tab = open_touch_screen(1366, 657)
  tab.click("Sunday")
  expect tab.bounding_box(sheet("forecaster")).width == 210.0
  tab
}

// Places are in pixels from the forecaster's top left. The mouse goes to each in one move.
fn drag(tab: BrowserTab, places: [(Int, Int)]) {
  for i, (x, y) in places {
    tab.point_at(sheet("forecaster"), F64(x), F64(y))
    if i == 0 { tab.pointer_down() }
  }

  tab.pointer_up()
}

fn front(tab: BrowserTab) -> Text { cells(tab, "forecaster") }

test "a sweep out of the layer takes the whole row, as one step" {
  tab = open_sunday()
  fresh = front(tab)
  drag(tab, [(15, 15), (415, 15)])
  expect front(tab) == "GGGGGGG" + fresh[7..]
  tab.press("z")
  expect front(tab) == fresh and tab.is_disabled("Undo")

  tab.press("p")
  drag(tab, [(15, 15), (415, 15)])
  for column in 1..=7 {
    move_to(tab, "forecaster", 1, column)
    expect tab.texts(css(".cursor")) == ["Forecaster, row 1, column {column}: blank, not green"]
  }
}

test "a drag takes the cells on its way back into the layer, and none while it's outside" {
  tab = open_sunday()
  fresh = front(tab)
  drag(tab, [(195, 15), (240, 15), (240, 75), (135, 75)])
  expect front(tab) == "......G ....... ....GGG" + fresh[23..]
}

test "a slanting drag leaves the cell beside its line" {
  tab = open_sunday()
  fresh = front(tab)
  paint(tab, "forecaster", ". .G")
  tab.press("3")
  drag(tab, [(15, 6), (75, 33)])
  expect front(tab) == "RRR.... .GR...." + fresh[15..]
}

test "a diagonal takes no cell that it meets only at a corner" {
  tab = open_sunday()
  fresh = front(tab)
  drag(tab, [(15, 15), (75, 75)])
  expect front(tab) == "G...... .G..... ..G...." + fresh[23..]
}
