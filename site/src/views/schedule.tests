import test_tabs { BrowserTab, css, open_blank_tab }
import ../player { cells, middle, paint, sheet }

with test_tabs

// Late show 1 has one red cell painted, and 42 has been typed but not yet entered.
fn type_another_number() -> BrowserTab {
  tab = open_blank_tab()
  tab.add_touch_screen()
  tab.visit("/")
  tab.click("Start painting")
  tab.click("Late show")
  paint(tab, "forecaster", "...... ...... ..R")
  tab.click("Paint blue")
  tab.type("Late show number", "42")
  tab
}

fn touch_red_cell(tab: BrowserTab) {
  (x, y) = middle(tab, "forecaster", 3, 3)
  tab.finger_down(sheet("forecaster"), x, y)
}

fn go_back(tab: BrowserTab) {
  tab.type("Late show number", "1")
  tab.press("enter")
}

test "a tap on a layer, after typing a number, doesn't paint the show that's being left" {
  tab = type_another_number()
  touch_red_cell(tab)
  tab.finger_up()
  expect tab.has_text(css(".caption h2"), "Number 42")
  go_back(tab)
  expect cells(tab, "forecaster") == "...... ...B.G ..R... ...... ...... ..BR.."
}
