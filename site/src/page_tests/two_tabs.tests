// Two tabs that share one save, and what keeps each from losing the other's work.
import random { Rng }
import test_tabs { BrowserTab, css, open_tab }
import ../rules/helpers { cell }
import ../rules/scene_text
import ../shows/show { Show }
import ../test_helpers/player {
  all_cells, blank_tuesday, cells, cross_out, crosses, dab, drag_through, front, has_no_steps,
  move_to, open_game, paint, sheet, warns,
}
import ../test_helpers/saves { other_tabs_painting, store_unheard, stored_games, stored_text }
import ../words

with test_tabs

test "two tabs share a painting, and neither can undo the other's work" {
  set_time_limit(120s)
  first = open_game()
  second = open_tab("/")
  dab(first, "forecaster", 1, 1)
  dab(second, "forecaster", 2, 2)
  expect cells(first, "forecaster") == "G.. .G. ..." and first.is_disabled("Undo")

  first.click("Tuesday")
  dab(first, "forecaster", 1, 1)
  expect cells(second, "forecaster") == "G.. .G. ..." and second.is_enabled("Undo")
}

test "a tab that hasn't heard of another's painting doesn't save over it" {
  tab = open_game()
  store_unheard(tab, other_tabs_painting)
  dab(tab, "desk", 2, 2)
  tab.reload()
  expect cells(tab, "forecaster") == "GYG RRR GRG"
}

test "whatever is done in a tab that's out of date, it shows and keeps the newer painting" {
  set_time_limit(120s)
  tab = open_game()
  dab(tab, "desk", 2, 1)
  dab(tab, "desk", 2, 2)
  tab.press("z")
  tab.click("Hint")
  store_unheard(tab, other_tabs_painting)
  match each("drag", "space", "Undo", "Redo", "Start over", "Paint it") {
    "drag" => drag_through(tab, "desk", [(3, 1), (3, 3)])
    "space" => tab.press_in(sheet("forecaster"), "space")
    button => tab.click(button)
  }

  expect cells(tab, "forecaster") == "GYG RRR GRG" and cells(tab, "desk") == "G.G ... ..."
  expect tab.is_disabled("Undo") and tab.is_disabled("Redo")
  expect stored_text(tab)?.contains(other_tabs_painting) == true

  // It has caught up, so the next move counts.
  dab(tab, "desk", 1, 2)
  tab.reload()
  expect cells(tab, "forecaster") == "GYG RRR GRG" and cells(tab, "desk") == "GGG ... ..."
}

test "a tab that hasn't heard of another's crosses shows them, and doesn't save over them" {
  tab = open_game()
  if each(true, false) { tab.press("p") }
  store_unheard(tab, ".........G.G.......B.BBBBBB", crosses: "2" + "0".repeat(26))
  dab(tab, "forecaster", 1, 1)
  expect tab.texts(css(".cursor")) == ["Forecaster, row 1, column 1: blank, not blue"]
  tab.reload()
  move_to(tab, "forecaster", 1, 1)
  expect tab.texts(css(".cursor")) == ["Forecaster, row 1, column 1: blank, not blue"]
}

test "a move isn't held up by another tab's painting of a different show" {
  tab = open_game()
  tab.click("Tuesday")
  store_unheard(tab, other_tabs_painting)
  dab(tab, "forecaster", 1, 1)
  expect cells(tab, "forecaster") == "G... .... .... ...." and tab.is_enabled("Undo")
  tab.click("Monday")
  expect cells(tab, "forecaster") == "GYG RRR GRG"
}

test "a tab that another's save has left unable to save goes on warning" {
  first = open_game()
  first.set_storage_full(true)
  dab(first, "forecaster", 1, 1)
  first.set_storage_full(false)
  second = open_tab("/")
  second.click("Tuesday")
  dab(second, "forecaster", 1, 1)
  dab(first, "forecaster", 3, 1)
  dab(first, "forecaster", 3, 3)
  expect cells(first, "forecaster") == "G.. ... G.G"
  expect warns(first) and not warns(second)
  first.reload()
  expect cells(first, "forecaster") == "G... .... .... ...." and not warns(first)
}

test "one tab's cross outlasts another's paint, and one that can't be saved is warned of" {
  set_time_limit(120s)
  first = open_game()
  second = open_tab("/")
  first.press("p")
  cross_out(first, "forecaster", 1, 1, "B")
  paint(second, "forecaster", "... ... G..")
  for tab in [first, second] {
    tab.reload()
    expect crosses(tab, "forecaster", 1, 1) == "B" and cells(tab, "forecaster") == "... ... G.."
  }

  first.set_storage_full(true)
  first.press("p")
  expect not warns(first)
  cross_out(first, "forecaster", 1, 1, "R")
  expect warns(first) and crosses(first, "forecaster", 1, 1) == "BR"
}

test "a show that another tab changes while it's left loses its steps, and no other show does" {
  set_time_limit(120s)
  first = open_game()
  second = open_tab("/")
  paint(first, "forecaster", "GY.")
  first.click("Undo")
  first.click("Tuesday")
  paint(first, "forecaster", "R")
  first.click("Wednesday")

  is_cross = each(false, true)
  if is_cross { second.click("Pencil") }
  dab(second, "forecaster", 2, 2)
  first.click("Monday")
  expect has_no_steps(first)
  for key in ["z", "y"] {
    first.press(key)
    expect front(first) == if is_cross { "G.. ... ..." } else { "G.. .G. ..." }
    expect crosses(first, "forecaster", 2, 2) == if is_cross { "G" } else { "" }
  }

  first.click("Tuesday")
  first.click("Undo")
  expect front(first) == blank_tuesday
}

test "steps that are kept don't undo another tab's painting, whenever it went unheard" {
  set_time_limit(120s)
  tab = open_game()
  dab(tab, "desk", 2, 2)
  unheard_before = each("Tuesday", "Monday", "z")
  for step in ["Tuesday", "Monday", "z"] {
    if step == unheard_before { store_unheard(tab, other_tabs_painting) }
    if step == "z" { tab.press(step) } else { tab.click(step) }
  }

  expect front(tab) == "GYG RRR GRG" and has_no_steps(tab)
  tab.reload()
  expect front(tab) == "GYG RRR GRG"
}

// The rest of this file compares what two tabs show with what the browser has stored, as its
// storage fills and empties.
const shows = [Show.day(:monday), Show.day(:tuesday)]

// `seen` has every painting that the tab has shown, and `unsaved` those that only it has.
data Player { tab: BrowserTab, seen: Set<Text> = Set(), unsaved: Map<Int, Text> = Map() }

type Act =
  | paint
  | undo_or_redo
  | start_over
  | choose_show
  | read_help
  | reload
  | cross_out
  | fill_in

// An act that's listed more often is drawn more often.
const painter_acts: List<Act> = List.filled(4, Act.paint)
  + [:undo_or_redo, :start_over, :choose_show, :choose_show, :read_help, :reload]

const penciler_acts: List<Act> = painter_acts + List.filled(7, Act.cross_out) + [:fill_in]

// Each painting is followed by what's said of the one cell that's given crosses.
fn stored_paintings(tab: BrowserTab) -> List<Text> {
  stored_games(tab, shows).map(game => {
    scene_text.write(game.painting) + words.of_contents(game, cell(:forecaster, 0, 0))
  })
}

fn shown_painting(tab: BrowserTab) -> Text {
  move_to(tab, "forecaster", 1, 1)
  all_cells(tab).replace(" ", "") + tab.texts(css(".cursor"))[0]
}

fn Player.act(edit self, act: Act, edit rng: Rng) {
  match act {
    :paint => {
      @tab.press("{rng.below(5) + 1}")
      dab(@tab, "forecaster", 1, rng.below(3) + 1)
    }
    :undo_or_redo => @tab.press(if rng.below(3) == 0 { "y" } else { "z" })
    :start_over => if @tab.is_enabled("Start over") { @tab.click("Start over") }
    :choose_show => @tab.click(shows[rng.below(shows.size)].label())
    :read_help => {
      @tab.click(css(".how"))
      @tab.click("Start painting")
    }
    :reload => {
      @tab.reload()
      @unsaved = Map()
      expect not warns(@tab)
    }
    :cross_out => {
      for key in ["p", "{rng.below(5) + 1}"] { @tab.press(key) }
      dab(@tab, "forecaster", 1, 1)
      @tab.press("p")
    }
    :fill_in => @tab.press("f")
  }
}

fn Player.look(edit self, stored: [Text]) {
  at = if @tab.texts(css("[aria-current=true]")) == ["Mon"] { 0 } else { 1 }
  shown = shown_painting(@tab)
  @seen.add(shown)
  @unsaved[at] = shown
  @unsaved.retain((show, painting) => painting != stored[show])
  expect @unsaved.is_empty() or warns(@tab)
}

test "whatever two tabs do, each move is saved or warned of, and none replaces an unseen painting" {
  set_time_limit(120s)
  seed = each(0..6)
  acts = if seed < 4 { painter_acts } else { penciler_acts }
  var rng = random.new(seed)
  first = open_game()
  var players = [Player { tab: first }, Player { tab: open_tab("/") }]
  var stored = stored_paintings(first)
  for edit player in players { player.look(stored) }
  for _ in 0..30 {
    is_full = rng.below(4) == 0
    for player in players { player.tab.set_storage_full(is_full) }
    actor = rng.below(2)
    players[actor].act(acts[rng.below(acts.size)], edit rng)

    now = stored_paintings(first)
    for show, painting in stored {
      if now[show] == painting { continue }
      expect players[actor].seen.has(painting) and not warns(players[actor].tab)
    }

    stored = now
    for edit player in players { player.look(stored) }
  }
}
