// What two tabs show, against what the browser has stored, as its storage fills and empties.
import random { Rng }
import test_tabs { BrowserTab, css, open_tab }
import ./rules/helpers { cell }
import ./rules/sketch
import ./shows/show { Show }
import ./test_helpers/player { all_cells, dab, move_to, open_game, warns }
import ./test_helpers/saves { stored_games }
import ./words

with test_tabs

const shows = [Show.day(:monday), Show.day(:tuesday)]

// `seen` has every painting that the tab has shown, and `unsaved` those that only it has.
data Player { tab: BrowserTab, seen: Set<Text> = Set(), unsaved: Map<Int, Text> = Map() }

type Act =
  | paint
  | undo_or_redo
  | start_over
  | choose_show
  | read_help
  | reload
  | cross_out
  | fill_in

// An act is as likely as it's common in its list.
const painter_acts: List<Act> = List.filled(4, Act.paint)
  + [:undo_or_redo, :start_over, :choose_show, :choose_show, :read_help, :reload]

const penciler_acts: List<Act> = painter_acts + List.filled(7, Act.cross_out) + [:fill_in]

// Each painting is followed by what's said of the one cell that's given crosses.
fn stored_paintings(tab: BrowserTab) -> List<Text> {
  stored_games(tab, shows).map(game => {
    sketch.write(game.painting) + words.of_contents(game, cell(:forecaster, 0, 0))
  })
}

fn shown_painting(tab: BrowserTab) -> Text {
  move_to(tab, "forecaster", 1, 1)
  all_cells(tab).replace(" ", "") + tab.texts(css(".cursor"))[0]
}

fn Player.act(edit self, act: Act, edit rng: Rng) {
  match act {
    :paint => {
      @tab.press("{rng.below(5) + 1}")
      dab(@tab, "forecaster", 1, rng.below(3) + 1)
    }
    :undo_or_redo => @tab.press(if rng.below(3) == 0 { "y" } else { "z" })
    :start_over => if @tab.is_enabled("Start over") { @tab.click("Start over") }
    :choose_show => @tab.click(shows[rng.below(shows.size)].label())
    :read_help => {
      @tab.click(css(".how"))
      @tab.click("Start painting")
    }
    :reload => {
      @tab.reload()
      @unsaved = Map()
      expect not warns(@tab)
    }
    :cross_out => {
      for key in ["p", "{rng.below(5) + 1}"] { @tab.press(key) }
      dab(@tab, "forecaster", 1, 1)
      @tab.press("p")
    }
    :fill_in => @tab.press("f")
  }
}

fn Player.look(edit self, stored: [Text]) {
  at = if @tab.texts(css("[aria-current=true]")) == ["Mon"] { 0 } else { 1 }
  shown = shown_painting(@tab)
  @seen.add(shown)
  @unsaved[at] = shown
  @unsaved.retain((show, painting) => painting != stored[show])
  expect @unsaved.is_empty() or warns(@tab)
}

test "whatever two tabs do, each move is saved or warned of, and none replaces an unseen painting" {
  set_time_limit(120s)
  seed = each(0..6)
  acts = if seed < 4 { painter_acts } else { penciler_acts }
  var rng = random.new(seed)
  first = open_game()
  var players = [Player { tab: first }, Player { tab: open_tab("/") }]
  var stored = stored_paintings(first)
  for edit player in players { player.look(stored) }
  for _ in 0..30 {
    is_full = rng.below(4) == 0
    for player in players { player.tab.set_storage_full(is_full) }
    actor = rng.below(2)
    players[actor].act(acts[rng.below(acts.size)], edit rng)

    now = stored_paintings(first)
    for show, painting in stored {
      if now[show] == painting { continue }
      expect players[actor].seen.has(painting) and not warns(players[actor].tab)
    }

    stored = now
    for edit player in players { player.look(stored) }
  }
}
