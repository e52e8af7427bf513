// Presses that mustn't make a move, since the player couldn't see what they would change.
import test_tabs { BrowserTab, css }
import ../player {
  cell_box, cells, cross_out, enter_number, move_to, open_touch_screen, paint, press_middle, sheet,
}

with test_tabs

fn first_rows(tab: BrowserTab) -> Text { cells(tab, "forecaster")[..20] }

test "a press that enters a number doesn't wipe, fill in or paint the show that it opens" {
  set_time_limit(120s)
  tab = open_touch_screen(1280, 800)
  tab.click("Late show")
  enter_number(tab, "12")
  tab.focus(sheet("forecaster"))
  paint(tab, "forecaster", "... ... R..")
  tab.press("p")
  cross_out(tab, "forecaster", 3, 3, "BRY")
  tab.press("p")
  paint(tab, "forecaster", "... ... .R.")
  for key in ["z", "1"] { tab.press(key) }
  expect first_rows(tab) == "..G... ...... R....."
  enter_number(tab, "1")
  tab.type("Late show number", "12")

  box = match each("Start over", "Fill in", "cell") {
    "cell" => cell_box(tab, "forecaster", 3, 1)
    button => tab.bounding_box(button)
  }

  press_middle(tab, box, each(false, true))
  expect tab.has_text(css(".caption h2"), "Number 12")
  expect first_rows(tab) == "..G... ...... R....."
  move_to(tab, "forecaster", 3, 3)
  expect tab.texts(css(".cursor"))
    == ["Forecaster, row 3, column 3: blank, not blue, not red, not yellow"]
  tab.click("Redo")
  expect first_rows(tab) == "..G... ...... RR...."
  enter_number(tab, "1")
  expect tab.is_disabled("Start over")
}
