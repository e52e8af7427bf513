// Which cells a drag takes, what ends it, and that the page stays still under it.
import random { Rng }
import test_tabs { BrowserTab, css }
import ../progress { Progress }
import ../rules/helpers { cell }
import ../rules/stack { Color }
import ../rules/tool
import ../test_helpers/plain
import ../test_helpers/player {
  cells, corner_crosses, drag, drag_through, front, middle, move_to, open_game, open_saved,
  open_touch_screen, paint, sheet, warns,
}
import ../test_helpers/saves { stored_games }

with test_tabs

test "a drag paints every cell that it crosses, until the button is let go" {
  tab = open_game()
  drag_through(tab, "forecaster", [(1, 1), (1, 3)])
  move_to(tab, "forecaster", 3, 3)
  expect cells(tab, "forecaster") == "GGG ... ..."
}

test "a drag that strays onto another layer paints nothing there, or on its way back" {
  tab = open_game()
  move_to(tab, "forecaster", 1, 3)
  tab.pointer_down()
  move_to(tab, "desk", 1, 2)
  move_to(tab, "desk", 3, 2)
  move_to(tab, "forecaster", 3, 3)
  tab.pointer_up()
  expect cells(tab, "forecaster") == "..G ... ..G"
  expect cells(tab, "desk") == "G.G ... ..."
}

test "a second finger takes over the stroke, and draws no line from the first" {
  tab = open_touch_screen(1280, 800)
  (left, top) = middle(tab, "forecaster", 1, 1)
  (right, bottom) = middle(tab, "forecaster", 3, 3)
  tab.finger_down(sheet("forecaster"), left, top)
  tab.finger_down(sheet("forecaster"), right, bottom, finger: 2)
  tab.finger_move(sheet("forecaster"), right, top)
  tab.finger_up()
  tab.finger_move(sheet("forecaster"), left, bottom, finger: 2)
  tab.cancel_touch()
  move_to(tab, "forecaster", 2, 2)
  expect cells(tab, "forecaster") == "G.. ... GGG"
}

// A cell is 30 pixels wide here.
fn open_sunday() -> BrowserTab {
  tab = open_touch_screen(1366, 657)
  tab.click("Sunday")
  expect tab.bounding_box(sheet("forecaster")).width == 210.0
  tab
}

test "a sweep out of the layer takes the whole row, as one step" {
  tab = open_sunday()
  fresh = front(tab)
  drag(tab, "forecaster", [(15.0, 15.0), (415.0, 15.0)])
  expect front(tab) == "GGGGGGG" + fresh[7..]
  tab.press("z")
  expect front(tab) == fresh and tab.is_disabled("Undo")

  tab.press("p")
  drag(tab, "forecaster", [(15.0, 15.0), (415.0, 15.0)])
  for column in 1..=7 {
    move_to(tab, "forecaster", 1, column)
    expect tab.texts(css(".cursor")) == ["Forecaster, row 1, column {column}: blank, not green"]
  }
}

test "a drag takes the cells on its way back into the layer, and none while it's outside" {
  tab = open_sunday()
  fresh = front(tab)
  drag(tab, "forecaster", [(195.0, 15.0), (240.0, 15.0), (240.0, 75.0), (135.0, 75.0)])
  expect front(tab) == "......G ....... ....GGG" + fresh[23..]
}

test "a slanting drag leaves the cell beside its line" {
  tab = open_sunday()
  fresh = front(tab)
  paint(tab, "forecaster", ". .G")
  tab.press("3")
  drag(tab, "forecaster", [(15.0, 6.0), (75.0, 33.0)])
  expect front(tab) == "RRR.... .GR...." + fresh[15..]
}

test "a diagonal takes no cell that it meets only at a corner" {
  tab = open_sunday()
  fresh = front(tab)
  drag(tab, "forecaster", [(15.0, 15.0), (75.0, 75.0)])
  expect front(tab) == "G...... .G..... ..G...." + fresh[23..]
}

// Half of the strokes keep to the cells' middles, edges and corners.
fn draw_places(edit rng: Rng) -> List<(Int, Int)> {
  var places: List<(Int, Int)> = [(rng.below(7) * 30 + 15, rng.below(7) * 30 + 15)]
  grain = if rng.below(2) == 0 { 15 } else { 1 }
  for _ in 0..3 {
    places.push((rng.below(330) / grain * grain - 60, rng.below(330) / grain * grain - 60))
  }

  places
}

test "any stroke takes just the cells along its lines, in order, by mouse or by finger" {
  set_time_limit(120s)
  var rng = random.new(each(1, 2))
  is_touch = each(false, true)
  tab = open_sunday()
  var expected = Progress().game(:day(:sunday))

  // Each erasing comes after some paint or crosses, and the pencil meets its own crosses.
  for (brush, is_pencil_on) in [
    (0, true), (0, true), (1, false), (0, true), (2, false), (4, false), (3, true), (4, true),
    (3, true), (0, false), (4, false), (0, true),
  ] {
    tab.press("{brush + 1}")
    if tab.attribute("Pencil", "aria-pressed") != "{is_pencil_on}" { tab.press("p") }
    places = draw_places(edit rng)
    drag(tab, "forecaster", places.map(((x, y)) => (F64(x), F64(y))), is_touch: is_touch)

    var held = tool.of(Color.all.get(brush), is_pencil_on)
    for i in 1..places.size {
      spots = plain.cells_along(places[i - 1], places[i], 30, 7)
      held.apply(edit expected, spots.map(((row, column)) => cell(:forecaster, row, column)))
    }

    expect stored_games(tab, [:day(:sunday)]) == [expected]
  }
}

test "a stroke ends at the cell that solves the show, however fast it is" {
  tab = open_saved("monday", "GYG R.R GRG  GGG GGG YYY  BBY BBB BBB")
  tab.resize(1366, 657)
  tab.press("3")

  // This goes from the middle of row 3 to row 1, whose middle has to stay yellow.
  drag(tab, "forecaster", [(105.0, 175.0), (105.0, 35.0)], is_touch: each(false, true))
  expect front(tab) == "GYG RRR GRG"
}

test "undoing in the middle of a stroke ends it" {
  tab = open_game()
  move_to(tab, "forecaster", 1, 1)
  tab.pointer_down()
  tab.press("ctrl+z")
  move_to(tab, "forecaster", 1, 3)
  tab.pointer_up()
  expect cells(tab, "forecaster") == "... ... ..."
  tab.press("y")
  expect cells(tab, "forecaster") == "G.. ... ..."
}

test "Space or Redo ends a stroke, even if it changes nothing" {
  tab = open_game()
  move_to(tab, "forecaster", 1, 1)
  tab.pointer_down()
  tab.press(each("space", "y"))
  move_to(tab, "forecaster", 1, 3)
  tab.pointer_up()
  expect front(tab) == "G.. ... ..."
}

test "switching the pencil ends a stroke" {
  tab = open_game()
  move_to(tab, "forecaster", 1, 1)
  tab.pointer_down()
  tab.press("p")
  move_to(tab, "forecaster", 1, 3)
  tab.pointer_up()
  expect cells(tab, "forecaster") == "G.. ... ..." and corner_crosses(tab) == ["", "", "", ""]
}

// The page is scrolled to its end, and is shorter without the hint.
test "a stroke stays under the pointer when it makes the hint go" {
  tab = open_game()
  tab.resize(960, 500)
  tab.click("Sunday")
  tab.press("h")
  before = tab.bounding_box(sheet("forecaster"))
  move_to(tab, "forecaster", 4, 1)
  tab.pointer_down()
  expect tab.count(css(".hint")) == 0 and tab.bounding_box(sheet("forecaster")) == before
}

test "a stroke stays under the pointer as the warning comes and goes" {
  tab = open_touch_screen(1366, 650)
  for column, is_full in [true, false] {
    tab.set_storage_full(is_full)
    tab.scroll_by(css("main"), 0.0, 5000.0)
    move_to(tab, "forecaster", 1, column + 1)
    before = tab.bounding_box(sheet("forecaster"))
    tab.pointer_down()
    expect warns(tab) == is_full and tab.bounding_box(sheet("forecaster")) == before
    tab.pointer_up()
  }
}
