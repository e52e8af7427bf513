import test_tabs { css, open_blank_tab, open_tab, role }
import ./test_helpers/player { cells, dab, drag_through, enter_number, move_to, open_game, sheet, warns }
import ./test_helpers/saves { attempt, day, other_tabs_painting, save_of, store_unheard, stored_text }

with test_tabs

test "a whole stroke is undone and redone at once" {
  tab = open_game()
  expect tab.is_disabled("Undo") and tab.is_disabled("Redo")
  dab(tab, "forecaster", 3, 1)
  drag_through(tab, "forecaster", [(1, 1), (1, 2), (1, 3)])
  tab.click("Undo")
  expect cells(tab, "forecaster") == "... ... G.."
  tab.click("Redo")
  expect cells(tab, "forecaster") == "GGG ... G.."
}

test "a stroke that changes nothing leaves nothing to undo" {
  tab = open_game()
  dab(tab, "map", 2, 2)
  tab.press("space")
  expect tab.is_disabled("Undo") and tab.is_disabled("Start over")
}

test "undoing in the middle of a stroke ends it" {
  tab = open_game()
  move_to(tab, "forecaster", 1, 1)
  tab.pointer_down()
  tab.press("ctrl+z")
  move_to(tab, "forecaster", 1, 3)
  tab.pointer_up()
  expect cells(tab, "forecaster") == "... ... ..."
  tab.press("y")
  expect cells(tab, "forecaster") == "G.. ... ..."
}

test "starting over can be undone" {
  tab = open_game()
  dab(tab, "desk", 3, 1)
  tab.click("Start over")
  expect cells(tab, "desk") == "G.G ... ..."
  tab.press("z")
  expect cells(tab, "desk") == "G.G ... G.."
}

test "the keyboard alone can paint any layer" {
  tab = open_game()
  tab.focus(sheet("forecaster"))
  for key in ["space", "down", "up", "left", "4", "right", "space", "tab", "down", "3", "enter"] {
    tab.press(key)
  }

  expect cells(tab, "forecaster") == ".Y. ... ..."
  expect cells(tab, "desk") == "G.G .R. ..."
  expect tab.texts(css(".cursor")) == ["Desk, row 2, column 2: red"]

  for key in ["delete", "tab", "down", "down", "right", "right", "delete"] { tab.press(key) }
  expect cells(tab, "desk") == "G.G ... ..."
  expect tab.texts(css(".cursor")) == ["Map, row 3, column 3: blue, given"]
}

test "each show keeps its own painting, through a reload too" {
  tab = open_game()
  dab(tab, "forecaster", 1, 1)
  tab.click("Tuesday")
  expect cells(tab, "forecaster") == ".... .... .... ...." and tab.is_disabled("Undo")
  dab(tab, "forecaster", 4, 4)
  tab.reload()
  expect cells(tab, "forecaster") == ".... .... .... ...G"
  expect tab.texts(css("[aria-current=true]")) == ["Tue"]
  tab.click("Monday")
  expect cells(tab, "forecaster") == "G.. ... ..."
}

test "choosing the show that's open keeps its history" {
  tab = open_game()
  dab(tab, "forecaster", 1, 1)
  tab.click("Monday")
  expect tab.is_enabled("Undo")
}

// Other tests run as native code, and the page as JavaScript, which has no 64-bit numbers.
test "the browser makes the same late shows" {
  tab = open_game()
  tab.click("Late show")
  enter_number(tab, "2")
  expect cells(tab, "forecaster") == "Y.RR.B B.Y..B .R.... ...... ...... ....R."
  expect cells(tab, "desk") == ".G..G. .G..G. G....G GGB.GG ...GBB YY...B"
  expect cells(tab, "map") == "R.RR.R R.RR.R .RRRR. ...B.. YYG.BB Y.GBBB"

  enter_number(tab, "9999")
  expect cells(tab, "forecaster") == "...... ...... ...... R..... ...... ......"
  expect cells(tab, "desk") == "..GR.R RRR.RR .Y.... .G.... ....BB .....B"
  expect cells(tab, "map") == ".GG.B. R..BR. ..BBBB Y.YBBB YYYYBB YYYYYB"
}

test "two tabs share a painting, and neither can undo the other's work" {
  set_time_limit(120s)
  first = open_game()
  second = open_tab("/")
  dab(first, "forecaster", 1, 1)
  dab(second, "forecaster", 2, 2)
  expect cells(first, "forecaster") == "G.. .G. ..." and first.is_disabled("Undo")

  first.click("Tuesday")
  dab(first, "forecaster", 1, 1)
  expect cells(second, "forecaster") == "G.. .G. ..." and second.is_enabled("Undo")
}

test "the game goes on when nothing can be saved, or what was saved is damaged" {
  tab = open_game()
  tab.store(:unsent, saved_key, "\{\"show\":7")
  tab.reload()
  tab.set_storage_full(true)
  tab.click("Start painting")
  tab.click("Tuesday")
  dab(tab, "forecaster", 1, 1)
  dab(tab, "forecaster", 1, 2)
  expect cells(tab, "forecaster") == "GG.. .... .... ...."
}

test "the caption counts the lines that show too much of a color" {
  tab = open_game()
  tab.click("Paint yellow")
  dab(tab, "forecaster", 1, 2)
  expect tab.count(css(".alarm")) == 0

  // Row 1 now has one yellow too many without blue and without red, and so has column 1.
  dab(tab, "forecaster", 1, 1)
  expect tab.texts(css(".alarm")) == ["4 counts are overrun."]
}

test "the keys paint the layer that a hint points to" {
  tab = open_game()
  tab.focus(sheet("map"))
  for key in ["h", "1", "space"] { tab.press(key) }
  expect cells(tab, "forecaster") == "G.. ... ..." and cells(tab, "map") == ".B. BBB BBB"
}

test "a painting that can't be saved is still there after a look at another show" {
  tab = open_game()
  tab.set_storage_full(true)
  dab(tab, "forecaster", 1, 1)
  tab.click("Tuesday")
  tab.click("Monday")
  expect cells(tab, "forecaster") == "G.. ... ..."
}

test "a hint and a cursor on a large show don't outlast a move to a small one" {
  tab = open_game()
  tab.click("Sunday")
  dab(tab, "forecaster", 7, 7)
  tab.click("Hint")
  expect tab.texts(css(".advice")) == ["Forecaster, row 7, column 7 is the wrong color."]
  tab.click("Monday")
  expect tab.texts(css(".cursor")) == [""] and tab.count(css(".advice")) == 0
}

test "a tab that hasn't heard of another's painting doesn't save over it" {
  tab = open_game()
  store_unheard(tab, other_tabs_painting)
  dab(tab, "desk", 2, 2)
  tab.reload()
  expect cells(tab, "forecaster") == "GYG RRR GRG"
}

test "whatever is done in a tab that's out of date, it shows and keeps the newer painting" {
  set_time_limit(120s)
  tab = open_game()
  dab(tab, "desk", 2, 1)
  dab(tab, "desk", 2, 2)
  tab.press("z")
  tab.click("Hint")
  store_unheard(tab, other_tabs_painting)
  match each("drag", "space", "Undo", "Redo", "Start over", "Paint it") {
    "drag" => drag_through(tab, "desk", [(3, 1), (3, 3)])
    "space" => tab.press_in(sheet("forecaster"), "space")
    button => tab.click(button)
  }

  expect cells(tab, "forecaster") == "GYG RRR GRG" and cells(tab, "desk") == "G.G ... ..."
  expect tab.is_disabled("Undo") and tab.is_disabled("Redo")
  expect stored_text(tab)?.contains(other_tabs_painting) == true

  // It has caught up, so the next move counts.
  dab(tab, "desk", 1, 2)
  tab.reload()
  expect cells(tab, "forecaster") == "GYG RRR GRG" and cells(tab, "desk") == "GGG ... ..."
}

test "a tab that hasn't heard of another's crosses shows them, and doesn't save over them" {
  tab = open_game()
  if each(true, false) { tab.press("p") }
  store_unheard(tab, ".........G.G.......B.BBBBBB", crosses: "2" + "0".repeat(26))
  dab(tab, "forecaster", 1, 1)
  expect tab.texts(css(".cursor")) == ["Forecaster, row 1, column 1: blank, not blue"]
  tab.reload()
  move_to(tab, "forecaster", 1, 1)
  expect tab.texts(css(".cursor")) == ["Forecaster, row 1, column 1: blank, not blue"]
}

test "a move isn't held up by another tab's painting of a different show" {
  tab = open_game()
  tab.click("Tuesday")
  store_unheard(tab, other_tabs_painting)
  dab(tab, "forecaster", 1, 1)
  expect cells(tab, "forecaster") == "G... .... .... ...." and tab.is_enabled("Undo")
  tab.click("Monday")
  expect cells(tab, "forecaster") == "GYG RRR GRG"
}

test "what an earlier version saved is carried over once, ticks and all" {
  monday = attempt(day("monday"), "GY..R....G.G.....YBB.BBBBBB", has_aired: true)
  earlier = save_of([monday], show: day("tuesday"), late_number: 7)
  tab = open_blank_tab()
  tab.store(:local, saved_key, earlier)
  tab.visit("/")
  expect tab.count(role(:dialog)) == 0
  dab(tab, "forecaster", 1, 1)
  tab.reload()
  expect cells(tab, "forecaster") == "G... .... .... ...."
  tab.click("Late show")
  expect tab.value("Late show number") == "7"
  tab.click("Monday, solved")
  expect cells(tab, "forecaster") == "GY. .R. ..."

  tab.click("Start over")
  tab.reload()
  expect cells(tab, "forecaster") == "... ... ..." and tab.browser_messages().is_empty()
  expect tab.stored(:local, saved_key) == earlier
}

test "a warning stays for as long as a move isn't saved" {
  tab = open_game()
  expect not warns(tab)
  tab.set_storage_full(true)
  dab(tab, "forecaster", 1, 1)
  expect tab.texts(role(:alert))
    == ["Not saved. Moves made since the last save will go when this tab is closed or reloaded."]
  expect tab.count(role(:button, "Dismiss")) == 0
  for show in ["Tuesday", "Monday"] {
    tab.click(show)
    expect warns(tab)
  }

  tab.set_storage_full(false)
  dab(tab, "forecaster", 3, 1)
  expect not warns(tab)
  tab.reload()
  expect cells(tab, "forecaster") == "G.. ... G.."
}

test "a tab that another's save has left unable to save goes on warning" {
  first = open_game()
  first.set_storage_full(true)
  dab(first, "forecaster", 1, 1)
  first.set_storage_full(false)
  second = open_tab("/")
  second.click("Tuesday")
  dab(second, "forecaster", 1, 1)
  dab(first, "forecaster", 3, 1)
  dab(first, "forecaster", 3, 3)
  expect cells(first, "forecaster") == "G.. ... G.G"
  expect warns(first) and not warns(second)
  first.reload()
  expect cells(first, "forecaster") == "G... .... .... ...." and not warns(first)
}
