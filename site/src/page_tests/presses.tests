// Held keys, held buttons and double clicks, which mustn't do what the player didn't mean.
import test_tabs { BrowserTab, becomes_true, css, role, wait }
import ../test_helpers/player {
  all_cells, cells, cross_out, dab, enable_every_move, enter_number, front, is_pencil_on, move_to,
  open_game, open_saved, open_touch_screen, paint, press_at, press_middle, sheet, solve_by_hints,
  visit_on_touch_screen,
}
import ../test_helpers/saves { stored_games, stored_text }

with test_tabs

test "a button that's held while the keys choose another show changes neither" {
  set_time_limit(120s)
  tab = open_touch_screen(1280, 900)
  for show in ["Tuesday", "Monday"] {
    tab.click(show)
    enable_every_move(tab)
  }

  before = stored_games(tab, [:day(:monday), :day(:tuesday)])
  for button in ["Undo", "Redo", "Start over", "Fill in"] {
    tab.click("Monday")
    tab.hover(button)
    tab.pointer_down()
    tab.press_in("Tuesday", "enter")
    tab.pointer_up()
    expect stored_games(tab, [:day(:monday), :day(:tuesday)]) == before
  }
}

test "a held key makes moves only in the show that it went down on" {
  tab = open_saved("monday", "GYG RRR GRG  GGG GGG YYY  BBY BBB BBB")
  tab.click("Tuesday")
  enable_every_move(tab)
  tab.click(css(".schedule button", text: "Mon"))
  before = stored_games(tab, [:day(:tuesday)])

  // Enter on Next hands the keys to Tuesday's forecaster.
  key = each("z", "y", "f", "enter")
  tab.focus("Next")
  tab.key_down(key)
  if key != "enter" { tab.click("Next") }
  move_to(tab, "forecaster", 1, 1)
  tab.key_repeat(key)
  tab.key_up(key)
  expect stored_games(tab, [:day(:tuesday)]) == before

  tab.press(key)
  expect stored_games(tab, [:day(:tuesday)]) != before
}

test "a held key goes on painting, undoing and redoing, but fills in only once" {
  tab = open_game()
  tab.focus(sheet("forecaster"))
  tab.key_down("space")
  for column in 1..=3 {
    move_to(tab, "forecaster", 1, column)
    tab.key_repeat("space")
  }

  tab.key_up("space")
  expect front(tab) == "GGG ... ..."
  for (key, shown) in [("z", "G.. ... ..."), ("y", "GGG ... ...")] {
    tab.key_down(key)
    tab.key_repeat(key)
    tab.key_up(key)
    expect front(tab) == shown
  }

  tab.key_down("f")
  tab.press("p")
  cross_out(tab, "forecaster", 2, 1, "GBY")
  tab.key_repeat("f")
  expect tab.is_enabled("Fill in")
}

test "a held Enter presses a button once" {
  tab = open_game()
  paint(tab, "forecaster", "GYG")
  tab.focus("Undo")
  tab.key_down("enter")
  tab.key_repeat("enter")
  expect front(tab) == "GY. ... ..."
}

test "a held key switches the pencil once" {
  key = each("p", "enter", "space")
  tab = open_game()
  tab.focus("Pencil")
  tab.key_down(key)
  tab.key_repeat(key)
  tab.key_up(key)
  expect is_pencil_on(tab)
}

// The brush is yellow, and the cursor is on the one cell that's left.
fn open_at_last_cell() -> BrowserTab {
  tab = open_saved("monday", "GYG RRR GRG  GGG GGG YYY  BB. BBB BBB")
  tab.focus(sheet("map"))
  for key in ["4", "right", "right", "right"] { tab.press(key) }
  tab
}

fn repeat_for_two_seconds(tab: BrowserTab, key: Str) {
  for _ in 0..8 {
    wait(250ms)
    tab.key_repeat(key)
  }
}

test "the key that paints the last cell can be held, and a fresh press opens the next show" {
  set_time_limit(120s)
  key = each("space", "enter")
  tab = open_at_last_cell()
  tab.key_down(key)
  repeat_for_two_seconds(tab, key)
  tab.key_up(key)
  expect tab.is_visible(role(:dialog, "On air")) and tab.is_visible("Monday: Sound check")
  tab.press(key)
  expect tab.count(role(:dialog)) == 0 and tab.texts(css("[aria-current=true]")) == ["Tue"]
}

test "no key that's down as On air opens does anything there, until it's pressed afresh" {
  set_time_limit(120s)
  key = each("space", "enter", "escape", "tab", "up")
  tab = open_at_last_cell()
  tab.set_reduced_motion(true)

  // The dialog scrolls in a window this short.
  tab.resize(1280, 200)
  tab.press("space")
  tab.key_down(key)
  wait(1s)
  picture = tab.bounding_box(css(".television"))
  if each(true, false) { repeat_for_two_seconds(tab, key) }
  tab.key_up(key)
  wait(500ms)
  expect tab.is_visible("Monday: Sound check") and tab.is_focused("Next show")
  expect tab.bounding_box(css(".television")) == picture

  tab.press(key)
  match key {
    "space" | "enter" => expect tab.texts(css("[aria-current=true]")) == ["Tue"]
    "escape" => expect tab.count(role(:dialog)) == 0
    "tab" => expect not tab.is_focused("Next show")
    else => expect becomes_true(2s, () => tab.bounding_box(css(".television")) != picture)
  }
}

test "a key that's held from one On air into the next does nothing in the second" {
  tab = open_saved("monday", "GYG RRR GRG  GGG GGG YYY  BBY BBB BBB")
  tab.click("Watch")
  tab.key_down("escape")
  expect tab.count(role(:dialog)) == 0
  tab.click("Watch")
  tab.key_repeat("escape")
  expect tab.is_visible("Monday: Sound check")
}

test "a key that's pressed in On air repeats as usual" {
  tab = open_at_last_cell()
  tab.press("space")
  wait(1s)
  tab.focus(css(".on-air .removals .green"))
  tab.key_down("tab")
  tab.key_repeat("tab")
  expect tab.is_focused(css(".on-air .removals .red"))
}

test "a double click on Hint doesn't paint the cell that scrolls under it, but a later click does" {
  tab = open_game()
  tab.resize(640, 360)
  tab.press("h")
  tab.click("Paint it")
  tab.scroll_by(sheet("forecaster"), 0.0, 400.0)
  tab.point_at("Hint", 10.0, 10.0)
  for pause in [100ms, 1s, 0s] {
    expect tab.texts(css(".forecaster .blanks")) == ["8 to paint"]
    tab.pointer_down()
    tab.pointer_up()
    wait(pause)
  }

  expect tab.texts(css(".forecaster .blanks")) == ["7 to paint"]
}

fn press_twice(tab: BrowserTab, button: Str, is_touch: Bool) {
  box = tab.bounding_box(button)
  for _ in 0..2 {
    press_middle(tab, box, is_touch)
    wait(100ms)
  }
}

test "a double click on Next show paints nothing, and a click a second later does" {
  set_time_limit(120s)
  tab = open_game()
  tab.resize(1920, 1080)
  tab.click("Wednesday")
  paint(tab, "map", ". . . B")
  tab.click("Paint green")
  tab.click("Tuesday")
  solve_by_hints(tab)
  wait(1s)
  press_twice(tab, "Next show", false)
  expect cells(tab, "map").words().list()[3].starts_with("B") and tab.is_enabled("Undo")
  wait(1s)
  dab(tab, "map", 4, 1)
  expect cells(tab, "map").words().list()[3].starts_with("G")
}

fn scroll_to_top(tab: BrowserTab) { tab.scroll_by(css(".caption"), 0.0, -3000.0) }

test "a double click on an Undo that jumps away paints nothing, and keeps the step to redo" {
  tab = open_game()
  tab.resize(1280, 600)
  paint(tab, "forecaster", "G.G")
  tab.click("Hint")
  scroll_to_top(tab)
  press_twice(tab, "Undo", false)
  expect all_cells(tab) == "G.. ... ...  G.G ... ...  .B. BBB BBB" and tab.is_enabled("Redo")
}

test "a double tap on Start painting or Paint it paints no cell of its own" {
  tab = visit_on_touch_screen(390, 664)
  press_twice(tab, "Start painting", true)
  expect tab.is_disabled("Start over")
  tab.tap("Hint")
  scroll_to_top(tab)
  press_twice(tab, "Paint it", true)
  expect all_cells(tab) == "G.. ... ...  G.G ... ...  .B. BBB BBB"
}

test "a double tap on Next paints nothing" {
  tab = open_saved("monday", "GYG RRR GRG  GGG GGG YYY  BBY BBB BBB")
  tab.resize(640, 360)
  tab.hover("Next")
  press_twice(tab, "Next", true)
  expect tab.texts(css("[aria-current=true]")) == ["Tue"] and tab.is_disabled("Start over")
}

// Scrolls as far as it can toward having this height of the page at `y` in the window.
fn scroll(tab: BrowserTab, from: F64, to: F64) {
  tab.point_at(css("html"), 2.0, 2.0 - tab.bounding_box(css("html")).y)
  tab.scroll_by(css("html"), 0.0, from - to)
}

// Presses a point of a phone's screen. Whatever that did to the page, this then brings a blank cell
// under the point, with no time passing, and presses it until it takes paint or a cross.
fn expect_repeats_ignored(tab: BrowserTab, x: F64, y: F64, is_touch: Bool) {
  press_at(tab, x, y, is_touch)
  tab.resize(560, 900)
  layer = tab.bounding_box(css(".layer.active .sheet"))
  scroll(tab, layer.y + layer.height - 50.0, y)
  before = stored_text(tab)
  for (pause, right, down) in [(0s, 0.0, 0.0), (499ms, 29.0, -29.0)] {
    wait(pause)
    press_at(tab, x + right, y + down, is_touch)
    expect stored_text(tab) == before
  }

  wait(1ms)
  press_at(tab, x, y, is_touch)
  expect stored_text(tab) != before
  tab.press("z")
  tab.resize(360, 640)
}

fn expect_repeats_of_button_ignored(tab: BrowserTab, button: Str, is_touch: Bool) {
  if tab.count(role(:dialog)) == 0 { scroll(tab, tab.bounding_box(button).y, 300.0) }
  box = tab.bounding_box(button)
  expect_repeats_ignored(tab, box.x + box.width / 2.0, box.y + box.height / 2.0, is_touch)
}

test "for half a second after a press on any button, a press near it on a layer changes nothing" {
  set_time_limit(120s)
  is_touch = each(false, true)
  tab = open_saved("monday", "GYG RRR GRG  GGG GGG YYY  BBY BBB BBB")
  tab.resize(360, 640)
  tab.click("Watch")
  expect_repeats_of_button_ignored(tab, "Next show", is_touch)
  tab.click(css(".how"))
  expect_repeats_of_button_ignored(tab, "Start painting", is_touch)

  // A press beside a dialog closes it, as its button does.
  tab.click(css(".how"))
  expect_repeats_ignored(tab, 350.0, 300.0, is_touch)
  tab.click(css(".schedule button", text: "Mon"))

  // Fill in is disabled, and Redo brings back green where the next press has to change something.
  for button in [
    "Next", "Hint", "Paint it", "Undo", "Redo", "Start over", "Fill in", "Paint red", "Pencil",
    "Remove red", "Enlarge the desk", "Late show",
  ] {
    if button == "Paint it" { tab.click("Hint") }
    if button == "Redo" { tab.click("Paint blue") }
    expect_repeats_of_button_ignored(tab, button, is_touch)
  }

  // This button is Stet's own, and is outside the page's views.
  enter_number(tab, "0")
  expect_repeats_of_button_ignored(tab, "Dismiss", is_touch)
}

test "a press 30 pixels from a button's paints at once, and so do quick presses on a layer" {
  tab = open_game()
  tab.resize(390, 900)
  wait(1s)
  (brush, layer) = (tab.bounding_box("Paint blue"), tab.bounding_box(sheet("forecaster")))
  (x, y, is_touch) = (brush.x + 10.0, (layer.y + layer.height - 2.0).floor(), each(false, true))
  press_at(tab, x, y + 30.0, is_touch)
  press_at(tab, x, y, is_touch)
  expect cells(tab, "forecaster") == "... ... B.."
  tab.press("3")
  press_at(tab, x, y, is_touch)
  expect cells(tab, "forecaster") == "... ... R.."
}

test "quick presses on a button that stays put all count" {
  tab = open_game()
  paint(tab, "forecaster", "GYG")
  press_twice(tab, "Undo", each(false, true))
  expect cells(tab, "forecaster") == "G.. ... ..."
}
