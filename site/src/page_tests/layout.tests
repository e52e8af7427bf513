// That the game fits a laptop and a phone.
import test_tabs { css }
import ../test_helpers/player { cells, open_game, open_touch_screen, sheet }

with test_tabs

test "the whole game fits a laptop's window" {
  tab = open_game()
  tab.resize(1366, 720)
  tab.click("Sunday")
  bottom = tab.bounding_box(css(".console"))
  expect bottom.y + bottom.height <= 720.0 and not tab.overflows_horizontally(css("html"))
  expect tab.bounding_box(css("main")).height <= 720.0
}

test "on a phone, a tap on a small layer enlarges it and paints nothing" {
  tab = open_touch_screen(360, 740)
  expect tab.bounding_box(sheet("desk")).width < 110.0
  tab.tap("Enlarge the desk")
  expect tab.bounding_box(sheet("desk")).width > 220.0
  expect cells(tab, "desk") == "G.G ... ..."
  tab.tap(sheet("desk"))
  expect cells(tab, "desk") == "G.G .G. ..."
  tab.tap("Late show")
  expect not tab.overflows_horizontally(css("html"))
}

test "the brushes and the tools each fit on one row, in the narrowest windows of both layouts" {
  tab = open_game()
  tab.resize(each(360, 960), 640)
  for row in [".brushes", ".tools"] {
    boxes = tab.bounding_boxes(css("{row} button"))
    expect boxes.all(box => box.y == boxes[0].y and box.width >= 24.0)
    expect not tab.overflows_horizontally(css("{row}, {row} button"))
  }
}
