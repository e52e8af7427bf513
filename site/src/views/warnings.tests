import test_tabs { css }
import ../test_helpers/player { move_to, open_touch_screen, sheet, warns }

with test_tabs

test "a stroke stays under the pointer as the warning comes and goes" {
  tab = open_touch_screen(1366, 650)
  for column, is_full in [true, false] {
    tab.set_storage_full(is_full)
    tab.scroll_by(css("main"), 0.0, 5000.0)
    move_to(tab, "forecaster", 1, column + 1)
    before = tab.bounding_box(sheet("forecaster"))
    tab.pointer_down()
    expect warns(tab) == is_full and tab.bounding_box(sheet("forecaster")) == before
    tab.pointer_up()
  }
}
