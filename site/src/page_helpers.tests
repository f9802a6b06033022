import json
import test_tabs { BrowserTab, css, open_blank_tab, open_tab, wait }
import ./dice { Color }
import ./die { Face, all_faces }
import ./saved_game { SavedGame }
import ./week { CloudSize, Week }

pub const storage_key = "use-up-the-bad-luck"

pub fn save_of(week: Week, best_cloud: CloudSize? = none) -> Text {
  json.encode(SavedGame(week: week, best_cloud: best_cloud))
}

// It has a move that can't be read after the week's own, so all of the week is rescued from it.
pub fn damaged_save_of(week: Week) -> Text { save_of(week).replace("]", ",null]") }

// Nothing can be rescued from this.
pub const cut_off_save = `{"week":3,"mov`

// Opens the page in a browser that has this text for its save.
pub fn open_save(text: Str) -> BrowserTab {
  tab = open_tab("/")
  tab.store(:local, storage_key, text)
  tab.reload()
  tab
}

// Opens the page partway through a week.
pub fn open_week(week: Week, best_cloud: CloudSize? = none) -> BrowserTab {
  open_save(save_of(week, best_cloud: best_cloud))
}

// Opens the page partway through a week, and presses Hint.
pub fn open_hinted(week: Week) -> BrowserTab {
  tab = open_week(week)
  tab.click("Hint")
  tab
}

// The device is set up before the page loads. Without `is_touch`, it's a small window with a mouse.
pub fn open_phone(
  address: Str,
  width: Int = 390,
  height: Int = 800,
  is_touch: Bool = true,
  is_storage_full: Bool = false,
) -> BrowserTab {
  tab = open_blank_tab()
  if is_touch { tab.add_touch_screen() }
  tab.resize(width, height)
  tab.set_storage_full(is_storage_full)
  tab.visit(address)
  tab
}

// The page hears this as another tab's save.
pub fn save_week(tab: BrowserTab, week: Week) { tab.store(:local, storage_key, save_of(week)) }

pub fn saved_text(tab: BrowserTab) -> Text? { tab.stored(:local, storage_key) }

pub fn stored_game(tab: BrowserTab) -> SavedGame {
  json.decode<SavedGame>(saved_text(tab) else panic("nothing is saved"))
}

pub fn saved_week(tab: BrowserTab) -> Week { stored_game(tab).week }

// The first damaged text that was saved over.
pub fn put_aside(tab: BrowserTab) -> Text? { tab.stored(:local, "{storage_key}.unread") }

// Rolls, and waits for the dice to settle.
pub fn roll(tab: BrowserTab) {
  tab.click(css("#roll"))
  wait(1s)
}

// The sulk is always on offer, and always last in the list.
pub fn pick_sulk(tab: BrowserTab) { tab.click(css(".errand:last-child")) }

pub fn sulk(tab: BrowserTab) {
  pick_sulk(tab)
  roll(tab)
}

// The errand that's picked, and then the dice.
pub fn picks(tab: BrowserTab) -> List<Text> {
  tab.texts(css(".errand[aria-pressed=true] .title, .die[aria-pressed=true] strong"))
}

pub fn hint_text(tab: BrowserTab) -> Text { tab.texts(css("#hint-sentence")).join("") }

// The faces that are drawn as still being on a die.
pub fn faces_left(tab: BrowserTab, color: Color) -> List<Face> {
  all_faces.filter(face => tab.count(css("#die-{color.name} .faces [aria-label='{face}']")) == 1)
}

// How many turns the diary has drawn.
pub fn panels(tab: BrowserTab) -> Int { tab.count(css(".strip .drawn")) }

// What each of the notices says, from the top down.
pub fn notices(tab: BrowserTab) -> List<Text> { tab.texts(css("#top-notices p")) }

// How many pixels the target sticks out of a window of this size, on its worst side. That's 0 if it
// only touches an edge, and less if there's room all round.
pub fn overhang(tab: BrowserTab, target: Str, width: Int, height: Int) -> F64 {
  box = tab.bounding_box(target)
  across = max(-box.x, box.x + box.width - F64(width))
  down = max(-box.y, box.y + box.height - F64(height))
  max(across, down)
}
