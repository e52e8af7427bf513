// What comes back from the browser's storage, and what the page says when saving goes wrong.
import test_tabs { BrowserTab, TabStorageArea, css, open_blank_tab, open_tab, role, wait }
import ../test_helpers/player {
  cells, dab, front, is_in_window, open_game, open_saved, open_touch_screen, paint, warns,
}
import ../test_helpers/saves { attempt, day, late, save_of, saved_key }

with test_tabs

test "each show keeps its own painting, through a reload too" {
  tab = open_game()
  dab(tab, "forecaster", 1, 1)
  tab.click("Tuesday")
  expect cells(tab, "forecaster") == ".... .... .... ...." and tab.is_disabled("Undo")
  dab(tab, "forecaster", 4, 4)
  tab.reload()
  expect cells(tab, "forecaster") == ".... .... .... ...G"
  expect tab.texts(css("[aria-current=true]")) == ["Tue"]
  tab.click("Monday")
  expect cells(tab, "forecaster") == "G.. ... ..."
}

test "what an earlier version saved is carried over once, ticks and all" {
  monday = attempt(day("monday"), "GY..R....G.G.....YBB.BBBBBB", has_aired: true)
  earlier = save_of([monday], show: day("tuesday"), late_number: 7)
  tab = open_blank_tab()
  tab.store(:local, saved_key, earlier)
  tab.visit("/")
  expect tab.count(role(:dialog)) == 0
  dab(tab, "forecaster", 1, 1)
  tab.reload()
  expect cells(tab, "forecaster") == "G... .... .... ...."
  tab.click("Late show")
  expect tab.value("Late show number") == "7"
  tab.click("Monday, solved")
  expect cells(tab, "forecaster") == "GY. .R. ..."

  tab.click("Start over")
  tab.reload()
  expect cells(tab, "forecaster") == "... ... ..." and tab.browser_messages().is_empty()
  expect tab.stored(:local, saved_key) == earlier
}

test "the game goes on when nothing can be saved, or what was saved is damaged" {
  tab = open_game()
  tab.store(:unsent, saved_key, "\{\"show\":7")
  tab.reload()
  tab.set_storage_full(true)
  tab.click("Start painting")
  tab.click("Tuesday")
  dab(tab, "forecaster", 1, 1)
  dab(tab, "forecaster", 1, 2)
  expect cells(tab, "forecaster") == "GG.. .... .... ...."
}

test "a painting that can't be saved is still there after a look at another show" {
  tab = open_game()
  tab.set_storage_full(true)
  dab(tab, "forecaster", 1, 1)
  tab.click("Tuesday")
  tab.click("Monday")
  expect cells(tab, "forecaster") == "G.. ... ..."
}

test "a warning stays for as long as a move isn't saved" {
  tab = open_game()
  expect not warns(tab)
  tab.set_storage_full(true)
  dab(tab, "forecaster", 1, 1)
  expect tab.texts(role(:alert))
    == ["Not saved. Moves made since the last save will go when this tab is closed or reloaded."]
  expect tab.count(role(:button, "Dismiss")) == 0
  for show in ["Tuesday", "Monday"] {
    tab.click(show)
    expect warns(tab)
  }

  tab.set_storage_full(false)
  dab(tab, "forecaster", 3, 1)
  expect not warns(tab)
  tab.reload()
  expect cells(tab, "forecaster") == "G.. ... G.."
}

test "choosing a show is a save, which can start the warning or end it" {
  tab = open_game()
  tab.set_storage_full(true)
  expect not warns(tab)
  tab.click("Tuesday")
  expect warns(tab)
  dab(tab, "forecaster", 1, 1)
  tab.set_storage_full(false)
  tab.click("Monday")
  expect not warns(tab)

  tab.reload()
  expect tab.texts(css("[aria-current=true]")) == ["Mon"]
  tab.click("Tuesday")
  expect front(tab) == "G... .... .... ...."
}

const warning = ".not-saved"

// Once the page or a dialog is scrolled to its end, the last of it is above the warning.
fn expect_room(tab: BrowserTab, scrolled: Str, parts: Str, width: Int, height: Int) {
  for distance in [-5000.0, 300.0, 5000.0] {
    tab.scroll_by(css(scrolled), 0.0, distance)
    expect is_in_window(tab.bounding_box(css(warning)), width, height)
    expect is_in_window(tab.bounding_box(css("{warning} span")), width, height)
  }

  top = tab.bounding_box(css(warning)).y
  expect tab.bounding_boxes(css(parts)).all(box => box.y + box.height <= top)
}

test "the warning is always in view, and hides nothing that scrolling can't bring out" {
  (width, height) = each((360, 640), (640, 360), (1366, 720))
  tab = open_touch_screen(width, height)
  tab.set_storage_full(true)
  dab(tab, "forecaster", 1, 1)
  expect_room(tab, "main", "main :is(canvas, button)", width, height)
  tab.click(css(".how"))
  expect_room(tab, ".help", ".help :is(canvas, button, summary)", width, height)
  tab.click("Start painting")
  expect warns(tab)
}

test "a winning move that isn't saved is warned of over the broadcast" {
  (width, height) = each((360, 640), (640, 360))
  tab = open_saved("monday", "GYG RRR GRG  GGG GGG YYY  BB. BBB BBB")
  tab.set_storage_full(true)
  paint(tab, "map", "..Y")
  tab.resize(width, height)
  wait(1s)
  expect tab.is_visible(role(:dialog, "On air")) and warns(tab)
  expect_room(tab, ".on-air", ".on-air :is(canvas, button)", width, height)

  // This step fails if the dialog's backdrop is over the warning.
  tab.point_at(css(warning), 5.0, 5.0)
  tab.click("Next show")
  expect warns(tab)
}

const unread = "Your earlier paintings couldn't be read."

// Monday's painting is good, but there's no late show 0.
const damaged =
  save_of([attempt(day("monday"), "GY..R....G.G.......B.BBBBBB"), attempt(late(0), "")])

test "a save that can't be read is told of and kept, and the game starts afresh" {
  area = each(TabStorageArea.unsent, :local)
  tab = open_tab("/")
  tab.resize(360, 640)
  tab.store(area, saved_key, damaged)
  tab.reload()
  expect tab.texts(role(:alert)) == [unread]
  expect is_in_window(tab.bounding_box(css(".help #unread-save")), 360, 640)
  tab.click("Start painting")
  expect is_in_window(tab.bounding_box(css("#unread-save")), 360, 640)
  expect cells(tab, "forecaster") == "... ... ..."
  dab(tab, "forecaster", 3, 1)
  expect tab.texts(role(:alert)) == [unread]
  tab.click("Dismiss")
  expect tab.count(role(:alert)) == 0

  tab.reload()
  expect cells(tab, "forecaster") == "... ... G.." and tab.count(role(:alert)) == 0
  expect tab.stored(area, if area == :local { saved_key } else { "{saved_key}.unread" }) == damaged
}

test "a first visit has no message" {
  tab = open_tab("/")
  expect tab.count(role(:alert)) == 0
  tab.click("Start painting")
  expect tab.count(role(:alert)) == 0
}

test "a save that's damaged while the page is open is replaced by the tab's own paintings" {
  tab = open_game()
  dab(tab, "forecaster", 3, 1)
  tab.store(:unsent, saved_key, damaged)
  dab(tab, "forecaster", 3, 3)
  tab.reload()
  expect cells(tab, "forecaster") == "... ... G.G"
  expect tab.stored(:unsent, "{saved_key}.unread") == damaged
}
