import test_tabs { BrowserTab, css }
import ../player {
  all_cells, cells, dab, enter_number, middle, move_to, open_game, open_touch_screen, paint, sheet,
}

with test_tabs

// Late show 1 has one red cell painted, and 42 has been typed but not yet entered.
fn type_another_number() -> BrowserTab {
  tab = open_touch_screen(1280, 800)
  tab.click("Late show")
  paint(tab, "forecaster", "...... ...... ..R")
  tab.click("Paint blue")
  tab.type("Late show number", "42")
  tab
}

fn touch_red_cell(tab: BrowserTab) {
  (x, y) = middle(tab, "forecaster", 3, 3)
  tab.finger_down(sheet("forecaster"), x, y)
}

test "a tap on a layer, after typing a number, doesn't paint the show that's being left" {
  tab = type_another_number()
  touch_red_cell(tab)
  tab.finger_up()
  expect tab.has_text(css(".caption h2"), "Number 42")
  enter_number(tab, "1")
  expect cells(tab, "forecaster") == "...... ...B.G ..R... ...... ...... ..BR.."
}

type Gesture = click | right_click | tap | swipe | keys | click_on(Str) | tap_on(Str)

fn make(tab: BrowserTab, gesture: Gesture) {
  match gesture {
    :click => dab(tab, "forecaster", 3, 3)
    :right_click => {
      move_to(tab, "forecaster", 3, 3)
      tab.right_click(sheet("forecaster"))
    }
    :tap => tab.tap(sheet("forecaster"))
    :swipe => {
      touch_red_cell(tab)
      tab.finger_move(sheet("forecaster"), 10.0, 10.0)
      tab.finger_up()
    }
    :keys => for key in ["tab", "tab", "down", "space"] { tab.press(key) }
    :click_on(button) => tab.click(button)
    :tap_on(button) => tab.tap(button)
  }
}

test "whatever is done after typing a number opens that show, and leaves the last one as it was" {
  set_time_limit(120s)
  tab = type_another_number()
  before = all_cells(tab)
  make(
    tab,
    each(
      Gesture.click,
      :right_click,
      :tap,
      :swipe,
      :keys,
      :click_on("Undo"),
      :click_on("Start over"),
      :tap_on("Undo"),
      :tap_on("Start over"),
    ),
  )
  expect tab.has_text(css(".caption h2"), "Number 42")
  enter_number(tab, "1")
  expect all_cells(tab) == before
}

test "once a number is entered, the first tap paints" {
  tab = type_another_number()
  tab.press("enter")
  touch_red_cell(tab)
  tab.finger_up()
  expect cells(tab, "forecaster") == "...... ...... ..B... ...... ...... ......"
}

test "a number that isn't a show's holds up just one tap" {
  tab = type_another_number()
  tab.type("Late show number", "0")
  for color in ["R", "B"] {
    touch_red_cell(tab)
    tab.finger_up()
    expect cells(tab, "forecaster") == "...... ...B.G ..{color}... ...... ...... ..BR.."
  }
}

test "a press on Undo or Redo that enters a number takes no step on the show that it opens" {
  set_time_limit(120s)
  tab = type_another_number()
  for number in ["42", "1"] {
    enter_number(tab, number)
    for column in [1, 2] { dab(tab, "forecaster", 1, column) }
    tab.click("Undo")
  }

  enter_number(tab, "42")
  before = all_cells(tab)
  enter_number(tab, "1")
  tab.type("Late show number", "42")
  button = each("Undo", "Redo")
  if each(true, false) { tab.click(button) } else { tab.tap(button) }
  expect tab.has_text(css(".caption h2"), "Number 42") and all_cells(tab) == before
  expect tab.is_enabled("Undo") and tab.is_enabled("Redo")

  tab.press_in(button, "enter")
  expect all_cells(tab) != before
}

test "a press on an Undo that was disabled until a number was entered takes no step" {
  tab = type_another_number()
  tab.press("enter")
  for column in [1, 2] { dab(tab, "forecaster", 1, column) }
  tab.click("Undo")
  before = all_cells(tab)
  enter_number(tab, "2")
  tab.type("Late show number", "42")
  expect tab.is_disabled("Undo")

  // A test may not aim at a disabled button, and Undo is the first of the tools.
  tab.point_at(css(".tools"), 15.0, 15.0)
  tab.pointer_down()
  tab.pointer_up()
  tab.press("tab")
  expect tab.has_text(css(".caption h2"), "Number 42") and all_cells(tab) == before
}

fn expect_keys_undo_and_redo(tab: BrowserTab) {
  for (key, first_cell) in [("z", "."), ("y", "B")] {
    tab.press(key)
    expect cells(tab, "forecaster")[..1] == first_cell
  }
}

test "after 01, 0 or 10000 is entered, the field reads 1 and the keys undo and redo" {
  tab = open_game()
  tab.click("Late show")
  paint(tab, "forecaster", "B")
  enter_number(tab, "2")
  for typed in ["01", "0", "10000"] {
    enter_number(tab, typed)
    expect tab.texts(css(".caption h2")) == ["Late show Number 1"]
    expect tab.value("Late show number") == "1"
    expect_keys_undo_and_redo(tab)
  }
}

// Each is typed on show 12, beside the number that's then open.
const entries = [
  ("7", 7), ("9999", 9999), ("0007", 7), ("012", 12), ("+7", 7), ("0", 12), ("-7", 12),
  ("10000", 12), ("", 12), ("1.5", 12), ("7.0", 12), ("1e1", 12), ("-", 12),
]

test "whatever is entered, in whatever way, the field gives the open show's number" {
  set_time_limit(120s)
  tab = open_game()
  tab.click("Late show")
  for number in ["7", "12", "9999"] {
    enter_number(tab, number)
    tab.press_in(sheet("forecaster"), "2")
    dab(tab, "forecaster", 1, 1)
  }

  way = each("enter", "tab", "click")
  for (typed, opened) in entries {
    enter_number(tab, "12")
    tab.type("Late show number", typed)
    if way == "click" { tab.click(css("h1")) } else { tab.press(way) }
    expect tab.texts(css(".caption h2")) == ["Late show Number {opened}"]
    expect tab.value("Late show number") == "{opened}"
    expect tab.is_focused("Late show number") == (way == "enter")
    tab.focus("Late show number")
    expect_keys_undo_and_redo(tab)
  }
}

// The field's value is 12 either way, so this looks at what Backspace takes.
test "the field drops a point that's entered after the open show's number" {
  tab = open_game()
  tab.click("Late show")
  enter_number(tab, "12")
  for key in ["end", ".", each("enter", "tab")] { tab.press(key) }
  for key in ["end", "backspace"] { tab.press_in("Late show number", key) }
  expect tab.value("Late show number") == "1"
}
