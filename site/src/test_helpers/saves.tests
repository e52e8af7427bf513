// Writes and reads the save in the browser's storage. Its key and its JSON are spelled out here,
// and aren't taken from the code, so that a change to either makes tests fail.
import json
import test_tabs { BrowserTab }
import ../progress { Progress }
import ../rules/game { Game }
import ../shows/show { Show }

pub const saved_key = "vanishing-forecaster"

// These two give a show as it's saved.
pub fn day(name: Str) -> Text { `{"day":"` + name + `"}` }
pub fn late(number: Int) -> Text { `{"late":` + "{number}" + `}` }

// One show's entry. With no crosses it has no field for them, as in the first version's saves.
pub fn attempt(show: Str, painting: Str, crosses: Str = "", has_aired: Bool = false) -> Text {
  var fields = `"show":` + show + `,"painting":"` + painting + `","has_aired":` + "{has_aired}"
  if not crosses.is_empty() { fields += `,"crosses":"` + crosses + `"` }
  `{` + fields + `}`
}

// The save of a player who has read the help. A field that isn't given is left out.
pub fn save_of(attempts: [Text], show: Str = "", late_number: Int? = none) -> Text {
  var fields = `"has_read_help":true,"attempts":[` + attempts.join(",") + `]`
  if not show.is_empty() { fields += `,"show":` + show }
  if late_number is some(number) { fields += `,"late_number":` + "{number}" }
  `{` + fields + `}`
}

pub fn stored_text(tab: BrowserTab) -> Text? { tab.stored(:unsent, saved_key) }

pub fn stored_games(tab: BrowserTab, shows: [Show]) -> List<Game> {
  progress = json.decode<Progress>(stored_text(tab) else panic("nothing has been saved"))
  shows.map(show => progress.game(show))
}

// All of Monday's forecaster, and nothing else that isn't given.
pub const other_tabs_painting = "GYGRRRGRGG.G.......B.BBBBBB"

// Saves Monday as another tab would, without this one hearing of it.
pub fn store_unheard(tab: BrowserTab, painting: Str, crosses: Str = "") {
  save = save_of([attempt(day("monday"), painting, crosses: crosses)])
  tab.store(:unsent, saved_key, save, is_heard: false)
}
