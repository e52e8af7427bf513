// What two tabs show, against what the browser has stored, as its storage fills and empties.
import json
import random { Rng }
import test_tabs { BrowserTab, css, open_tab }
import ./player { cells, dab, open_game, warns }
import ./progress { Progress }
import ./rules/sketch
import ./shows/show { Show }

with test_tabs

const shows = [Show.day(:monday), Show.day(:tuesday)]

// `seen` has every painting that the tab has shown, and `unsaved` those that only it has.
data Player { tab: BrowserTab, seen: Set<Text> = Set(), unsaved: Map<Int, Text> = Map() }

fn stored_paintings(tab: BrowserTab) -> List<Text> {
  progress = json.decode<Progress>(tab.stored(:unsent, "vanishing-forecaster") else panic("none"))
  shows.map(show => sketch.write(progress.game(show).painting))
}

fn Player.act(edit self, edit rng: Rng) {
  match rng.below(10) {
    0..=3 => {
      @tab.press("{rng.below(5) + 1}")
      dab(@tab, "forecaster", 1, rng.below(3) + 1)
    }
    4 => @tab.press(if rng.below(3) == 0 { "y" } else { "z" })
    5 => if @tab.is_enabled("Start over") { @tab.click("Start over") }
    6 | 7 => @tab.click(shows[rng.below(shows.size)].label())
    8 => {
      @tab.click(css(".how"))
      @tab.click("Start painting")
    }
    else => {
      @tab.reload()
      @unsaved = Map()
      expect not warns(@tab)
    }
  }
}

fn Player.look(edit self, stored: [Text]) {
  at = if @tab.texts(css("[aria-current=true]")) == ["Mon"] { 0 } else { 1 }
  shown = ["forecaster", "desk", "map"].map(layer => cells(@tab, layer)).join("").replace(" ", "")
  @seen.add(shown)
  @unsaved[at] = shown
  @unsaved.retain((show, painting) => painting != stored[show])
  expect @unsaved.is_empty() or warns(@tab)
}

test "whatever two tabs do, each move is saved or warned of, and none replaces an unseen painting" {
  set_time_limit(120s)
  var rng = random.new(each(0..4))
  first = open_game()
  var players = [Player { tab: first }, Player { tab: open_tab("/") }]
  var stored = stored_paintings(first)
  for edit player in players { player.look(stored) }
  for _ in 0..30 {
    is_full = rng.below(4) == 0
    for player in players { player.tab.set_storage_full(is_full) }
    actor = rng.below(2)
    players[actor].act(edit rng)

    now = stored_paintings(first)
    for show, painting in stored {
      if now[show] == painting { continue }
      expect players[actor].seen.has(painting) and not warns(players[actor].tab)
    }

    stored = now
    for edit player in players { player.look(stored) }
  }
}
