// The late show's number: what its field takes, and what presses and keys do while it waits.
import test_tabs { BrowserTab, css, wait }
import ../test_helpers/player {
  all_cells, cell_box, cells, cross_out, dab, enable_every_move, enter_number, front, is_pencil_on,
  late_1, middle, move_to, open_game, open_touch_screen, paint, press_middle, sheet,
}
import ../test_helpers/saves { stored_games }

with test_tabs

test "a late show is chosen by its number, which is remembered" {
  tab = open_game()
  tab.click("Late show")
  expect tab.has_text(css(".caption h2"), "Number 1")
  for typed in ["42", "0", "", "10000", "1.5"] {
    enter_number(tab, typed)
    expect tab.has_text(css(".caption h2"), "Number 42")
  }

  tab.click("Monday")
  tab.click("Late show")
  expect tab.value("Late show number") == "42"
}

fn expect_keys_undo_and_redo(tab: BrowserTab) {
  for (key, first_cell) in [("z", "."), ("y", "B")] {
    tab.press(key)
    expect cells(tab, "forecaster")[..1] == first_cell
  }
}

test "after 01, 0 or 10000 is entered, the field reads 1 and the keys undo and redo" {
  tab = open_game()
  tab.click("Late show")
  paint(tab, "forecaster", "B")
  enter_number(tab, "2")
  for typed in ["01", "0", "10000"] {
    enter_number(tab, typed)
    expect tab.texts(css(".caption h2")) == ["Late show Number 1"]
    expect tab.value("Late show number") == "1"
    expect_keys_undo_and_redo(tab)
  }
}

// Each is typed on show 12, beside the number that's then open.
const entries = [
  ("7", 7), ("9999", 9999), ("0007", 7), ("012", 12), ("+7", 7), ("0", 12), ("-7", 12),
  ("10000", 12), ("", 12), ("1.5", 12), ("7.0", 12), ("1e1", 12), ("-", 12),
]

test "whatever is entered, in whatever way, the field gives the open show's number" {
  set_time_limit(120s)
  tab = open_game()
  tab.click("Late show")
  for number in ["7", "12", "9999"] {
    enter_number(tab, number)
    tab.press_in(sheet("forecaster"), "2")
    dab(tab, "forecaster", 1, 1)
  }

  way = each("enter", "tab", "click")
  for (typed, opened) in entries {
    enter_number(tab, "12")
    tab.type("Late show number", typed)
    if way == "click" { tab.click(css("h1")) } else { tab.press(way) }
    expect tab.texts(css(".caption h2")) == ["Late show Number {opened}"]
    expect tab.value("Late show number") == "{opened}"
    expect tab.is_focused("Late show number") == (way == "enter")
    tab.focus("Late show number")
    expect_keys_undo_and_redo(tab)
  }
}

// The field's value is 12 either way, so this looks at what Backspace takes.
test "the field drops a point that's entered after the open show's number" {
  tab = open_game()
  tab.click("Late show")
  enter_number(tab, "12")
  for key in ["end", ".", each("enter", "tab")] { tab.press(key) }
  for key in ["end", "backspace"] { tab.press_in("Late show number", key) }
  expect tab.value("Late show number") == "1"
}

const painted_late_1 = "G..... ...B.G ...... ...... ...... ..BR.."

// Late show 1 has one green cell painted, and the focus is still in the number's field.
fn come_back_by_number() -> BrowserTab {
  tab = open_game()
  tab.click("Late show")
  dab(tab, "forecaster", 1, 1)
  for number in [2, 1] { enter_number(tab, "{number}") }
  expect tab.is_focused("Late show number")
  tab
}

test "the keys undo and redo as soon as a number is entered, and bring back no other number" {
  tab = come_back_by_number()
  (undo, redo) = each(("z", "y"), ("ctrl+z", "ctrl+shift+z"), ("ctrl+z", "ctrl+y"))
  for (key, shown) in [(undo, late_1), (undo, late_1), (redo, painted_late_1)] {
    tab.press(key)
    expect front(tab) == shown and tab.value("Late show number") == "1"
  }
}

test "a number's field keeps its other keys, and all of them until the number is entered" {
  tab = come_back_by_number()
  for key in ["h", "p", "end", "2", "z"] { tab.press(key) }
  expect tab.value("Late show number") == "12" and tab.count(css(".hint")) == 0
  expect not is_pencil_on(tab)
  tab.press("ctrl+z")
  expect tab.value("Late show number") != "12" and front(tab) == painted_late_1
}

// Late show 1 has one red cell painted, and 42 has been typed but not yet entered.
fn type_another_number() -> BrowserTab {
  tab = open_touch_screen(1280, 800)
  tab.click("Late show")
  paint(tab, "forecaster", "...... ...... ..R")
  tab.click("Paint blue")
  tab.type("Late show number", "42")
  tab
}

fn touch_red_cell(tab: BrowserTab) {
  (x, y) = middle(tab, "forecaster", 3, 3)
  tab.finger_down(sheet("forecaster"), x, y)
}

test "a tap on a layer, after typing a number, doesn't paint the show that's being left" {
  tab = type_another_number()
  touch_red_cell(tab)
  tab.finger_up()
  expect tab.has_text(css(".caption h2"), "Number 42")
  enter_number(tab, "1")
  expect cells(tab, "forecaster") == "...... ...B.G ..R... ...... ...... ..BR.."
}

type Gesture = click | right_click | tap | swipe | keys | click_on(Str) | tap_on(Str)

fn make(tab: BrowserTab, gesture: Gesture) {
  match gesture {
    :click => dab(tab, "forecaster", 3, 3)
    :right_click => {
      move_to(tab, "forecaster", 3, 3)
      tab.right_click(sheet("forecaster"))
    }
    :tap => tab.tap(sheet("forecaster"))
    :swipe => {
      touch_red_cell(tab)
      tab.finger_move(sheet("forecaster"), 10.0, 10.0)
      tab.finger_up()
    }
    :keys => for key in ["tab", "tab", "down", "space"] { tab.press(key) }
    :click_on(button) => tab.click(button)
    :tap_on(button) => tab.tap(button)
  }
}

test "whatever is done after typing a number opens that show, and leaves the last one as it was" {
  set_time_limit(120s)
  tab = type_another_number()
  before = all_cells(tab)
  make(
    tab,
    each(
      Gesture.click,
      :right_click,
      :tap,
      :swipe,
      :keys,
      :click_on("Undo"),
      :click_on("Start over"),
      :tap_on("Undo"),
      :tap_on("Start over"),
    ),
  )
  expect tab.has_text(css(".caption h2"), "Number 42")
  enter_number(tab, "1")
  expect all_cells(tab) == before
}

test "once a number is entered, the first tap paints" {
  tab = type_another_number()
  tab.press("enter")
  touch_red_cell(tab)
  tab.finger_up()
  expect cells(tab, "forecaster") == "...... ...... ..B... ...... ...... ......"
}

test "a number that isn't a show's holds up just one tap" {
  tab = type_another_number()
  tab.type("Late show number", "0")
  for color in ["R", "B"] {
    touch_red_cell(tab)
    tab.finger_up()
    expect cells(tab, "forecaster") == "...... ...B.G ..{color}... ...... ...... ..BR.."
  }
}

test "a press on Undo or Redo that enters a number takes no step on the show that it opens" {
  set_time_limit(120s)
  tab = type_another_number()
  for number in ["42", "1"] {
    enter_number(tab, number)
    for column in [1, 2] { dab(tab, "forecaster", 1, column) }
    tab.click("Undo")
  }

  enter_number(tab, "42")
  before = all_cells(tab)
  enter_number(tab, "1")
  tab.type("Late show number", "42")
  button = each("Undo", "Redo")
  if each(true, false) { tab.click(button) } else { tab.tap(button) }
  expect tab.has_text(css(".caption h2"), "Number 42") and all_cells(tab) == before
  expect tab.is_enabled("Undo") and tab.is_enabled("Redo")

  tab.press_in(button, "enter")
  expect all_cells(tab) != before
}

test "a press on an Undo that was disabled until a number was entered takes no step" {
  tab = type_another_number()
  tab.press("enter")
  for column in [1, 2] { dab(tab, "forecaster", 1, column) }
  tab.click("Undo")
  before = all_cells(tab)
  enter_number(tab, "2")
  tab.type("Late show number", "42")
  expect tab.is_disabled("Undo")

  // A test may not aim at a disabled button, and Undo is the first of the tools.
  tab.point_at(css(".tools"), 15.0, 15.0)
  tab.pointer_down()
  tab.pointer_up()
  tab.press("tab")
  expect tab.has_text(css(".caption h2"), "Number 42") and all_cells(tab) == before
}

fn first_rows(tab: BrowserTab) -> Text { cells(tab, "forecaster")[..20] }

test "a press that enters a number doesn't wipe, fill in or paint the show that it opens" {
  set_time_limit(120s)
  tab = open_touch_screen(1280, 800)
  tab.click("Late show")
  enter_number(tab, "12")
  tab.focus(sheet("forecaster"))
  paint(tab, "forecaster", "... ... R..")
  tab.press("p")
  cross_out(tab, "forecaster", 3, 3, "BRY")
  tab.press("p")
  paint(tab, "forecaster", "... ... .R.")
  for key in ["z", "1"] { tab.press(key) }
  expect first_rows(tab) == "..G... ...... R....."
  enter_number(tab, "1")
  tab.type("Late show number", "12")

  box = match each("Start over", "Fill in", "cell") {
    "cell" => cell_box(tab, "forecaster", 3, 1)
    button => tab.bounding_box(button)
  }

  press_middle(tab, box, each(false, true))
  expect tab.has_text(css(".caption h2"), "Number 12")
  expect first_rows(tab) == "..G... ...... R....."
  move_to(tab, "forecaster", 3, 3)
  expect tab.texts(css(".cursor"))
    == ["Forecaster, row 3, column 3: blank, not blue, not red, not yellow"]
  tab.click("Redo")
  expect first_rows(tab) == "..G... ...... RR...."
  enter_number(tab, "1")
  expect tab.is_disabled("Start over")
}

test "while a number waits, a press anywhere below the shots enters it and changes no show" {
  set_time_limit(120s)
  tab = open_touch_screen(1280, 900)
  tab.click("Late show")
  for number in ["12", "1"] {
    enter_number(tab, number)
    enable_every_move(tab)
  }

  before = stored_games(tab, [:late(1), :late(12)])
  (typed, opened) = each(("12", "12"), ("01", "1"), ("0", "1"))
  is_touch = each(false, true)
  controls = css(".sheet, .tools button, .message button")
  tab.click("Hint")
  for i in 0..tab.count(controls) {
    enter_number(tab, "1")
    tab.click("Hint")
    wait(1s)
    tab.type("Late show number", typed)
    press_middle(tab, tab.bounding_boxes(controls)[i], is_touch)
    expect tab.texts(css(".caption h2")) == ["Late show Number {opened}"]
    expect not tab.is_focused("Late show number")
    expect stored_games(tab, [:late(1), :late(12)]) == before
  }
}

test "a click on Hint enters a number that waits, and hints at that show" {
  tab = open_game()
  tab.click("Late show")
  tab.type("Late show number", "12")
  tab.click("Hint")
  expect tab.texts(css(".caption h2")) == ["Late show Number 12"]
  expect tab.texts(css(".hint")) == ["Forecaster, row 1, column 6 has to be blue."]
  expect tab.is_disabled("Undo") and tab.is_disabled("Start over")
}
