// What two tabs show, against what the browser has stored, as its storage fills and empties.
import random { Rng }
import test_tabs { BrowserTab, css, open_tab }
import ./player { all_cells, dab, move_to, open_game, warns }
import ./rules/helpers { cell }
import ./rules/sketch
import ./shows/show { Show }
import ./test_helpers/saves { stored_games }
import ./words

with test_tabs

const shows = [Show.day(:monday), Show.day(:tuesday)]

// `seen` has every painting that the tab has shown, and `unsaved` those that only it has.
data Player { tab: BrowserTab, seen: Set<Text> = Set(), unsaved: Map<Int, Text> = Map() }

// With the pencil, a painting is followed by what's said of the one cell that's given crosses.
fn stored_paintings(tab: BrowserTab, has_pencil: Bool) -> List<Text> {
  stored_games(tab, shows).map(game => {
    said = if has_pencil { words.of_contents(game, cell(:forecaster, 0, 0)) } else { "" }
    sketch.write(game.painting) + said
  })
}

fn Player.act(edit self, edit rng: Rng, has_pencil: Bool) {
  match rng.below(if has_pencil { 18 } else { 10 }) {
    0..=3 => {
      @tab.press("{rng.below(5) + 1}")
      dab(@tab, "forecaster", 1, rng.below(3) + 1)
    }
    4 => @tab.press(if rng.below(3) == 0 { "y" } else { "z" })
    5 => if @tab.is_enabled("Start over") { @tab.click("Start over") }
    6 | 7 => @tab.click(shows[rng.below(shows.size)].label())
    8 => {
      @tab.click(css(".how"))
      @tab.click("Start painting")
    }
    10..=16 => {
      for key in ["p", "{rng.below(5) + 1}"] { @tab.press(key) }
      dab(@tab, "forecaster", 1, 1)
      @tab.press("p")
    }
    17 => @tab.press("f")
    else => {
      @tab.reload()
      @unsaved = Map()
      expect not warns(@tab)
    }
  }
}

fn Player.look(edit self, stored: [Text], has_pencil: Bool) {
  at = if @tab.texts(css("[aria-current=true]")) == ["Mon"] { 0 } else { 1 }
  var shown = all_cells(@tab).replace(" ", "")
  if has_pencil {
    move_to(@tab, "forecaster", 1, 1)
    shown += @tab.texts(css(".cursor"))[0]
  }

  @seen.add(shown)
  @unsaved[at] = shown
  @unsaved.retain((show, painting) => painting != stored[show])
  expect @unsaved.is_empty() or warns(@tab)
}

test "whatever two tabs do, each move is saved or warned of, and none replaces an unseen painting" {
  set_time_limit(120s)
  seed = each(0..6)
  has_pencil = seed >= 4
  var rng = random.new(seed)
  first = open_game()
  var players = [Player { tab: first }, Player { tab: open_tab("/") }]
  var stored = stored_paintings(first, has_pencil)
  for edit player in players { player.look(stored, has_pencil) }
  for _ in 0..30 {
    is_full = rng.below(4) == 0
    for player in players { player.tab.set_storage_full(is_full) }
    actor = rng.below(2)
    players[actor].act(edit rng, has_pencil)

    now = stored_paintings(first, has_pencil)
    for show, painting in stored {
      if now[show] == painting { continue }
      expect players[actor].seen.has(painting) and not warns(players[actor].tab)
    }

    stored = now
    for edit player in players { player.look(stored, has_pencil) }
  }
}
