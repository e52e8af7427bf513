// Undo, Redo and Start over, within a show and from one show to another.
// test/thousand_steps.py has the limit on steps, which would take minutes here.
import random
import test_tabs { BrowserTab, css, role, wait }
import ../test_helpers/player {
  blank_tuesday, cells, cross_out, crosses, dab, drag_through, enter_number, front, has_no_steps,
  late_1, nearly_solve_monday, open_game, paint, warns,
}

with test_tabs

test "a whole stroke is undone and redone at once" {
  tab = open_game()
  expect tab.is_disabled("Undo") and tab.is_disabled("Redo")
  dab(tab, "forecaster", 3, 1)
  drag_through(tab, "forecaster", [(1, 1), (1, 2), (1, 3)])
  tab.click("Undo")
  expect cells(tab, "forecaster") == "... ... G.."
  tab.click("Redo")
  expect cells(tab, "forecaster") == "GGG ... G.."
}

test "a stroke that changes nothing leaves nothing to undo" {
  tab = open_game()
  dab(tab, "map", 2, 2)
  tab.press("space")
  expect tab.is_disabled("Undo") and tab.is_disabled("Start over")
}

test "starting over can be undone" {
  tab = open_game()
  dab(tab, "desk", 3, 1)
  tab.click("Start over")
  expect cells(tab, "desk") == "G.G ... ..."
  tab.press("z")
  expect cells(tab, "desk") == "G.G ... G.."
}

test "choosing the show that's open keeps its history" {
  tab = open_game()
  dab(tab, "forecaster", 1, 1)
  tab.click("Monday")
  expect tab.is_enabled("Undo")
}

test "each show keeps its own steps to undo" {
  tab = open_game()
  paint(tab, "forecaster", "GY.")
  tab.click("Tuesday")
  expect has_no_steps(tab)
  paint(tab, "forecaster", ".... .... .... ...G")
  tab.click("Monday")
  tab.click("Undo")
  expect front(tab) == "G.. ... ..."
  tab.press("z")
  expect front(tab) == "... ... ..." and tab.is_disabled("Undo")
  tab.press("z")
  expect front(tab) == "... ... ..." and tab.texts(css("[aria-current=true]")) == ["Mon"]

  tab.click("Tuesday")
  expect front(tab) == ".... .... .... ...G"
  tab.click("Undo")
  expect front(tab) == blank_tuesday
}

test "a new move drops the steps to redo of its own show alone" {
  tab = open_game()
  tab.click("Paint red")
  drag_through(tab, "forecaster", [(2, 1), (2, 3)])
  tab.click("Undo")
  tab.click("Tuesday")
  paint(tab, "forecaster", "G")
  tab.click("Undo")

  tab.click("Monday")
  tab.click("Redo")
  expect front(tab) == "... RRR ..."
  tab.click("Undo")
  paint(tab, "forecaster", "... ... G..")
  expect front(tab) == "... ... G.." and tab.is_disabled("Redo")
  tab.click("Tuesday")
  expect front(tab) == blank_tuesday
  tab.press("y")
  expect front(tab) == "G... .... .... ...."
}

test "Start over, Fill in and crosses are undone in order after a look at other shows" {
  tab = open_game()
  tab.click("Pencil")
  cross_out(tab, "forecaster", 1, 1, "BRY")
  for button in ["Fill in", "Start over", "Tuesday", "Sunday", "Monday", "Undo"] {
    tab.click(button)
  }

  expect front(tab) == "G.. ... ..."
  tab.click("Undo")
  expect front(tab) == "... ... ..." and crosses(tab, "forecaster", 1, 1) == "BRY"
  tab.click("Undo")
  expect front(tab) == "... ... ..." and crosses(tab, "forecaster", 1, 1) == "BR"
}

fn look_at_tuesday(tab: BrowserTab) {
  tab.click("Tuesday")
  tab.click(css(".schedule button", text: "Mon"))
}

test "a hint's button is a step that's kept, but the hint and the cursor go" {
  tab = open_game()
  for button in ["Hint", "Paint it", "Hint"] { tab.click(button) }
  expect tab.count(css(".hint")) == 1 and tab.texts(css(".cursor")) != [""]
  look_at_tuesday(tab)
  expect tab.count(css(".hint")) == 0 and tab.texts(css(".cursor")) == [""]
  expect front(tab) == "G.. ... ..."
  tab.click("Undo")
  expect front(tab) == "... ... ..." and tab.is_disabled("Undo")
}

test "a solved show stays off air when it's opened again, until Redo solves it" {
  set_time_limit(120s)
  tab = open_game()
  nearly_solve_monday(tab)
  paint(tab, "map", "..Y")
  wait(1s)
  tab.click("Next show")
  tab.click("Monday, solved")
  wait(1s)
  expect tab.is_visible("Every count is met.") and tab.count(role(:dialog)) == 0

  tab.click("Undo")
  expect cells(tab, "map") == "BB. BBB BBB" and tab.is_visible("Monday, solved")
  look_at_tuesday(tab)
  tab.click("Redo")
  wait(1s)
  expect cells(tab, "map") == "BBY BBB BBB" and tab.is_visible(role(:dialog, "On air"))
}

test "each late show keeps its own steps, however many are visited" {
  set_time_limit(120s)
  tab = open_game()
  tab.click("Late show")
  paint(tab, "forecaster", "B")
  enter_number(tab, "2")
  expect has_no_steps(tab)
  second = front(tab)
  tab.click("Paint green")
  dab(tab, "forecaster", 1, 2)
  for number in 3..=40 { enter_number(tab, "{number}") }

  enter_number(tab, "1")
  expect front(tab) == "B..... ...B.G ...... ...... ...... ..BR.."
  tab.click("Undo")
  expect front(tab) == late_1 and tab.is_disabled("Undo")
  enter_number(tab, "2")
  expect front(tab) == "YGRR.B B.Y..B .R.... ...... ...... ....R."
  tab.click("Undo")
  expect front(tab) == second
}

test "a reload forgets every show's steps" {
  tab = open_game()
  tab.click("Wednesday")
  dab(tab, "forecaster", 1, 1)
  expect tab.is_enabled("Undo")
  tab.click("Monday")
  paint(tab, "forecaster", "GY.")
  look_at_tuesday(tab)
  tab.click("Undo")
  tab.reload()
  expect front(tab) == "G.. ... ..." and has_no_steps(tab)
  tab.click("Wednesday")
  expect has_no_steps(tab)
}

test "the steps are kept while nothing can be saved" {
  tab = open_game()
  tab.set_storage_full(true)
  paint(tab, "forecaster", "G")
  expect warns(tab)
  for (button, shown) in [
    ("Tuesday", blank_tuesday),
    ("Monday", "G.. ... ..."),
    ("Undo", "... ... ..."),
    ("Redo", "G.. ... ..."),
  ] {
    tab.click(button)
    expect front(tab) == shown and warns(tab)
  }
}

// A plain model of one show: all that its first row has been, and which of those it is now.
data Timeline { rows: List<Text>, at: Int = 0 }

fn Timeline.move_to(edit self, row: Text) {
  if row == @rows[@at] { return }
  @rows.truncate(@at + 1)
  @rows.push(row)
  @at += 1
}

test "whatever is done, each show goes back and forth along its own moves" {
  set_time_limit(120s)
  var rng = random.new(each(0..3)), open = 0
  shows = ["Monday", "Tuesday", "Late show"]
  var timelines = ["...", "....", "......"].map(row => Timeline { rows: [row] })
  tab = open_game()
  for _ in 0..50 {
    edit line = timelines[open]
    match rng.below(12) {
      0..=3 => {
        (brush, column, row) = (rng.below(5), rng.below(2), copy line.rows[line.at])
        tab.press("{brush + 1}")
        dab(tab, "forecaster", 1, column + 1)
        line.move_to("{row[..column]}{"GBRY."[brush..brush + 1]}{row[column + 1..]}")
      }
      4 | 5 => {
        tab.press("z")
        if line.at > 0 { line.at -= 1 }
      }
      6 | 7 => {
        tab.press("y")
        if line.at < line.rows.size - 1 { line.at += 1 }
      }
      8 => {
        if tab.is_enabled("Start over") { tab.click("Start over") }
        line.move_to(copy line.rows[0])
      }
      else => {
        open = rng.below(shows.size)
        tab.click(shows[open])
      }
    }

    now = timelines[open]
    expect front(tab).cut(' ').0 == now.rows[now.at]
    expect tab.is_enabled("Undo") == (now.at > 0)
    expect tab.is_enabled("Redo") == (now.at < now.rows.size - 1)
  }
}
