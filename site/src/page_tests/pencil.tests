// Crossing colors out, as a player does it.
import test_tabs { BrowserTab, css, role, wait }
import ../test_helpers/player {
  all_cells, cells, corner_crosses, cross_out, crosses, dab, drag, drag_through,
  expect_picture_in_view, is_pencil_on, middle, move_to, open_crossed, open_game, open_saved,
  open_touch_screen, paint, sheet,
}

with test_tabs

fn shots(tab: BrowserTab) -> List<Text?> {
  ["green", "blue", "red", "yellow"].map(
    it => tab.attribute(css(".monitor.{it} canvas"), "aria-label")
  )
}

test "a stroke adds or removes a cross, and is undone, saved and started over as paint is" {
  set_time_limit(120s)
  tab = open_game()
  before = shots(tab)
  expect not is_pencil_on(tab)
  for key in ["p", "2"] { tab.press(key) }
  drag_through(tab, "forecaster", [(1, 1), (1, 3)])
  expect corner_crosses(tab) == ["B", "B", "B", ""]
  expect tab.texts(css(".forecaster .blanks")) == ["9 to paint"] and shots(tab) == before

  drag_through(tab, "forecaster", [(2, 1), (1, 1)])
  expect corner_crosses(tab) == ["B", "B", "B", "B"]
  drag_through(tab, "forecaster", [(1, 2), (1, 3), (1, 2)])
  expect corner_crosses(tab) == ["B", "", "", "B"]
  tab.click("Undo")
  expect corner_crosses(tab) == ["B", "B", "B", "B"]

  tab.click("Tuesday")
  expect is_pencil_on(tab)
  tab.click("Monday")
  tab.reload()
  expect corner_crosses(tab) == ["B", "B", "B", "B"] and not is_pencil_on(tab)
  tab.click("Start over")
  expect corner_crosses(tab) == ["", "", "", ""] and tab.is_disabled("Start over")
  tab.click("Undo")
  expect corner_crosses(tab) == ["B", "B", "B", "B"]
}

test "a stroke passes over paint to the first blank cell, and a held key counts once" {
  set_time_limit(120s)
  tab = open_game()
  paint(tab, "desk", "... G..")
  for key in ["p", "3"] { tab.press(key) }
  drag_through(tab, "desk", [(1, 1), (2, 1), (3, 1)])
  expect [1, 2, 3].map(row => crosses(tab, "desk", row, 1)) == ["", "", "R"]
  drag_through(tab, "desk", [(1, 1), (2, 1), (3, 1)])
  expect crosses(tab, "desk", 3, 1) == "" and cells(tab, "desk") == "G.G G.. ..."

  key = each("space", "enter")
  tab.key_down(key)
  for _ in 0..5 {
    wait(400ms)
    tab.key_repeat(key)
  }

  tab.key_up(key)
  expect crosses(tab, "desk", 3, 1) == "R"
  for left in ["", "R", ""] {
    tab.press("z")
    expect crosses(tab, "desk", 3, 1) == left and cells(tab, "desk") == "G.G G.. ..."
  }

  tab.press("z")
  expect cells(tab, "desk") == "G.G ... ..." and crosses(tab, "desk", 2, 1) == ""
}

fn erase_corner(tab: BrowserTab, way: Str) {
  move_to(tab, "forecaster", 1, 1)
  match way {
    "right button" => tab.right_click(sheet("forecaster"))
    "delete" => tab.press_in(sheet("forecaster"), "delete")
    else => {
      tab.click("Erase")
      dab(tab, "forecaster", 1, 1)
    }
  }
}

test "paint hides crosses, and the pencil decides which of the two is erased" {
  set_time_limit(120s)
  way = each("right button", "delete", "eraser")
  tab = open_game()
  tab.click("Pencil")
  cross_out(tab, "forecaster", 1, 1, "RB")
  expect tab.texts(css(".cursor")) == ["Forecaster, row 1, column 1: blank, not blue, not red"]
  tab.click("Pencil")
  paint(tab, "forecaster", "B..")
  tab.reload()
  expect cells(tab, "forecaster") == "B.. ... ..." and crosses(tab, "forecaster", 1, 1) == ""

  tab.click("Pencil")
  erase_corner(tab, way)
  expect cells(tab, "forecaster") == "B.. ... ..." and tab.is_disabled("Undo")
  tab.click("Pencil")
  for _ in 0..2 {
    erase_corner(tab, way)
    expect cells(tab, "forecaster") == "... ... ..." and crosses(tab, "forecaster", 1, 1) == "BR"
  }

  tab.click("Pencil")
  erase_corner(tab, way)
  expect crosses(tab, "forecaster", 1, 1) == ""
}

test "a finger crosses out, and its stroke keeps to its decision after leaving the layer" {
  tab = open_touch_screen(390, 844)
  tab.tap("Pencil")
  (left, top) = middle(tab, "forecaster", 1, 1)
  (right, _) = middle(tab, "forecaster", 1, 3)
  drag(tab, "forecaster", [(left, top), (right, top), (right, -20.0), (right, top)], is_touch: true)
  expect corner_crosses(tab) == ["G", "G", "G", ""] and cells(tab, "forecaster") == "... ... ..."
}

test "Fill in goes by the crosses alone, with the pencil on or off, as one step" {
  set_time_limit(120s)
  tab = open_crossed()
  if each(true, false) { tab.press("p") }
  tab.click("Fill in")
  expect all_cells(tab) == "G.. ... ...  G.G ... R..  .B. BBB BBB" and tab.is_disabled("Fill in")
  for key in ["f", "z"] { tab.press(key) }
  expect all_cells(tab) == "... ... ...  G.G ... ...  .B. BBB BBB" and tab.is_enabled("Fill in")
  expect corner_crosses(tab) == ["BRY", "", "BR", ""] and crosses(tab, "desk", 3, 1) == "GBY"
}

test "crosses don't solve a show, but filling in its last cell does" {
  set_time_limit(120s)
  tab = open_saved("monday", "GYG RRR GRG  GGG GGG YYY  BB. BBB BBB")
  expect tab.is_disabled("Fill in")
  tab.press("p")
  cross_out(tab, "map", 1, 3, "GBR")
  wait(1s)
  expect tab.count(role(:dialog)) == 0 and tab.count(css(".aired")) == 0

  (width, height) = each((640, 360), (844, 390))
  tab.resize(width, height)
  tab.press("f")
  expect cells(tab, "map") == "BBY BBB BBB" and tab.is_visible("Monday, solved")
  wait(1s)
  expect_picture_in_view(tab, width, height)
}

test "crosses show on their own layer, and a screen reader is told the cursor's" {
  tab = open_saved(
    "monday",
    "..B ... ...  ... ... ...  ... ... ...",
    crosses: "6f6" + "0".repeat(24),
  )
  move_to(tab, "forecaster", 1, 1)
  expect tab.texts(css(".cursor")) == ["Forecaster, row 1, column 1: blank, not blue, not red"]
  expect [1, 2, 3].map(column => crosses(tab, "forecaster", 1, column)) == ["BR", "GBRY", ""]
  expect crosses(tab, "desk", 1, 2) == "" and crosses(tab, "map", 1, 1) == ""
  move_to(tab, "forecaster", 1, 3)
  expect tab.texts(css(".cursor")) == ["Forecaster, row 1, column 3: blue"]
}
