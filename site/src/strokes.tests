// Which cells a drag takes.
import random { Rng }
import test_tabs { BrowserTab, css }
import ./progress { Progress }
import ./rules/helpers { cell }
import ./rules/stack { Color }
import ./rules/tool
import ./test_helpers/plain
import ./test_helpers/player { drag, front, move_to, open_saved, open_touch_screen, paint, sheet }
import ./test_helpers/saves { stored_games }

with test_tabs

// A cell is 30 pixels wide here.
fn open_sunday() -> BrowserTab {
  tab = open_touch_screen(1366, 657)
  tab.click("Sunday")
  expect tab.bounding_box(sheet("forecaster")).width == 210.0
  tab
}

test "a sweep out of the layer takes the whole row, as one step" {
  tab = open_sunday()
  fresh = front(tab)
  drag(tab, "forecaster", [(15.0, 15.0), (415.0, 15.0)])
  expect front(tab) == "GGGGGGG" + fresh[7..]
  tab.press("z")
  expect front(tab) == fresh and tab.is_disabled("Undo")

  tab.press("p")
  drag(tab, "forecaster", [(15.0, 15.0), (415.0, 15.0)])
  for column in 1..=7 {
    move_to(tab, "forecaster", 1, column)
    expect tab.texts(css(".cursor")) == ["Forecaster, row 1, column {column}: blank, not green"]
  }
}

test "a drag takes the cells on its way back into the layer, and none while it's outside" {
  tab = open_sunday()
  fresh = front(tab)
  drag(tab, "forecaster", [(195.0, 15.0), (240.0, 15.0), (240.0, 75.0), (135.0, 75.0)])
  expect front(tab) == "......G ....... ....GGG" + fresh[23..]
}

test "a slanting drag leaves the cell beside its line" {
  tab = open_sunday()
  fresh = front(tab)
  paint(tab, "forecaster", ". .G")
  tab.press("3")
  drag(tab, "forecaster", [(15.0, 6.0), (75.0, 33.0)])
  expect front(tab) == "RRR.... .GR...." + fresh[15..]
}

test "a diagonal takes no cell that it meets only at a corner" {
  tab = open_sunday()
  fresh = front(tab)
  drag(tab, "forecaster", [(15.0, 15.0), (75.0, 75.0)])
  expect front(tab) == "G...... .G..... ..G...." + fresh[23..]
}

// Half of the strokes keep to the cells' middles, edges and corners.
fn draw_places(edit rng: Rng) -> List<(Int, Int)> {
  var places: List<(Int, Int)> = [(rng.below(7) * 30 + 15, rng.below(7) * 30 + 15)]
  grain = if rng.below(2) == 0 { 15 } else { 1 }
  for _ in 0..3 {
    places.push((rng.below(330) / grain * grain - 60, rng.below(330) / grain * grain - 60))
  }

  places
}

test "any stroke takes just the cells along its lines, in order, by mouse or by finger" {
  set_time_limit(120s)
  var rng = random.new(each(1, 2))
  is_touch = each(false, true)
  tab = open_sunday()
  var expected = Progress().game(:day(:sunday))

  // Each erasing comes after some paint or crosses, and the pencil meets its own crosses.
  for (brush, is_pencil_on) in [
    (0, true), (0, true), (1, false), (0, true), (2, false), (4, false), (3, true), (4, true),
    (3, true), (0, false), (4, false), (0, true),
  ] {
    tab.press("{brush + 1}")
    if tab.attribute("Pencil", "aria-pressed") != "{is_pencil_on}" { tab.press("p") }
    places = draw_places(edit rng)
    drag(tab, "forecaster", places.map(((x, y)) => (F64(x), F64(y))), is_touch: is_touch)

    var held = tool.of(Color.all.get(brush), is_pencil_on)
    for i in 1..places.size {
      spots = plain.cells_along(places[i - 1], places[i], 30, 7)
      held.apply(edit expected, spots.map(((row, column)) => cell(:forecaster, row, column)))
    }

    expect stored_games(tab, [:day(:sunday)]) == [expected]
  }
}

test "a stroke ends at the cell that solves the show, however fast it is" {
  tab = open_saved("monday", "GYG R.R GRG  GGG GGG YYY  BBY BBB BBB")
  tab.resize(1366, 657)
  tab.press("3")

  // This goes from the middle of row 3 to row 1, whose middle has to stay yellow.
  drag(tab, "forecaster", [(105.0, 175.0), (105.0, 35.0)], is_touch: each(false, true))
  expect front(tab) == "GYG RRR GRG"
}
