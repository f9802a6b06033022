// The game in the browser's storage. Every change to it goes through `apply`.
import storage
import ./rescue { rescue }
import ./saved_game { Change, SavedGame, read_save }
import ./week { Week }

const storage_key = "use-up-the-bad-luck"
const new_game = SavedGame()

// How often the game has changed by something other than `apply`, such as another tab or damage.
pub var outside_changes = 0

// The slot refuses damaged text, and puts it aside when it next saves. It doesn't say when such
// text arrives, so that's watched for separately.
live store = storage.slot(
  storage_key,
  new_game,
  from_text: read_save,
  on.outside_change: @outside_changes += 1,
)

live other_tabs = storage.watch(storage_key, on.outside_change: _ = look_for_new_damage())

var damaged_text: Text? = read_damaged_text()

// The damaged text can outlast a save, if the browser has no room.
var has_saved_since_damage = false

// What's left of this text stands in for the slot's value, until the game next saves.
pub live rescued_text: Text? = if @has_saved_since_damage { none } else { @damaged_text }
live rescued: SavedGame? = @rescued_text.map(text => rescue(text))

pub live current = @rescued else @store.value

// Returns false, and changes nothing, unless the saved week is the one that the player has `seen`.
pub fn apply(seen: Week, change: Change) -> Bool {
  if look_for_new_damage() { return false }
  if @rescued is some(rescued) {
    if rescued.week != seen { return false }
    store_rescue()
    @has_saved_since_damage = true
  }

  is_changed = store_change(seen, change)
  _ = look_for_new_damage()
  is_changed
}

// app.stet lets only these two write to storage. A claim can't see into a slot, so keep each to the
// one line that hands it a proved function's work.
fn store_change(seen: Week, change: Change) -> Bool {
  claim never uses SavedGame.new

  @store.change(saved => saved.apply(seen, change))
}

fn store_rescue() {
  claim never uses SavedGame.new except [rescue]

  if read_damaged_text() is some(text) { @store.set(rescue(text)) }
}

fn read_damaged_text() -> Text? {
  text = try Storage.get(:local, storage_key)
  if read_save(text) is none { text } else { none }
}

// Brings `damaged_text` up to date. Returns true if there's damage that the page hasn't shown yet.
fn look_for_new_damage() -> Bool {
  text = read_damaged_text()
  if text == @damaged_text { return false }
  @damaged_text = text
  if text is none { return false }

  @has_saved_since_damage = false
  @outside_changes += 1
  true
}
