import json
import test_tabs { BrowserTab, css, open_tab, wait }
import ./dice { Color }
import ./die { Face, all_faces }
import ./saved_game { SavedGame }
import ./week { CloudSize, Week }

pub const storage_key = "use-up-the-bad-luck"

// Opens the page partway through a week.
pub fn open_week(week: Week, best_cloud: CloudSize? = none) -> BrowserTab {
  tab = open_tab("/")
  save_week(tab, week, best_cloud: best_cloud)
  tab.reload()
  tab
}

// The page hears this as another tab's save.
pub fn save_week(tab: BrowserTab, week: Week, best_cloud: CloudSize? = none) {
  tab.store(:local, storage_key, json.encode(SavedGame(week: week, best_cloud: best_cloud)))
}

pub fn saved_week(tab: BrowserTab) -> Week {
  json.decode<SavedGame>(tab.stored(:local, storage_key) else panic("nothing is saved")).week
}

// Rolls, and waits for the dice to settle.
pub fn roll(tab: BrowserTab) {
  tab.click(css("#roll"))
  wait(1s)
}

// The faces that are drawn as still being on a die.
pub fn faces_left(tab: BrowserTab, color: Color) -> List<Face> {
  all_faces.filter(face => tab.count(css("#die-{color.name} .faces [aria-label='{face}']")) == 1)
}
