import test_tabs { BrowserTab, css, role, wait }
import ../player { dab, is_in_window, move_to, open_saved, open_touch_screen, paint, sheet, warns }

with test_tabs

const warning = ".not-saved"

// Once the page or a dialog is scrolled to its end, the last of it is above the warning.
fn expect_room(tab: BrowserTab, scrolled: Str, parts: Str, width: Int, height: Int) {
  for distance in [-5000.0, 300.0, 5000.0] {
    tab.scroll_by(css(scrolled), 0.0, distance)
    expect is_in_window(tab.bounding_box(css(warning)), width, height)
    expect is_in_window(tab.bounding_box(css("{warning} span")), width, height)
  }

  top = tab.bounding_box(css(warning)).y
  expect tab.bounding_boxes(css(parts)).all(box => box.y + box.height <= top)
}

test "the warning is always in view, and hides nothing that scrolling can't bring out" {
  (width, height) = each((360, 640), (640, 360), (1366, 720))
  tab = open_touch_screen(width, height)
  tab.set_storage_full(true)
  dab(tab, "forecaster", 1, 1)
  expect_room(tab, "main", "main :is(canvas, button)", width, height)
  tab.click(css(".how"))
  expect_room(tab, ".help", ".help :is(canvas, button, summary)", width, height)
  tab.click("Start painting")
  expect warns(tab)
}

test "a winning move that isn't saved is warned of over the broadcast" {
  (width, height) = each((360, 640), (640, 360))
  tab = open_saved("monday", "GYG RRR GRG  GGG GGG YYY  BB. BBB BBB")
  tab.set_storage_full(true)
  paint(tab, "map", "..Y")
  tab.resize(width, height)
  wait(1s)
  expect tab.is_visible(role(:dialog, "On air")) and warns(tab)
  expect_room(tab, ".on-air", ".on-air :is(canvas, button)", width, height)

  // This step fails if the dialog's backdrop is over the warning.
  tab.point_at(css(warning), 5.0, 5.0)
  tab.click("Next show")
  expect warns(tab)
}

test "a stroke stays under the pointer as the warning comes and goes" {
  tab = open_touch_screen(1366, 650)
  for column, is_full in [true, false] {
    tab.set_storage_full(is_full)
    tab.scroll_by(css("main"), 0.0, 5000.0)
    move_to(tab, "forecaster", 1, column + 1)
    before = tab.bounding_box(sheet("forecaster"))
    tab.pointer_down()
    expect warns(tab) == is_full and tab.bounding_box(sheet("forecaster")) == before
    tab.pointer_up()
  }
}
