// The game in the browser's storage. Every change to it goes through `apply`.
import storage
import ./rescue { rescue }
import ./saved_game { Change, SavedGame, read_save }
import ./week { Week }

const storage_key = "use-up-the-bad-luck"
const new_game = SavedGame()

// How often the game has changed by something other than `apply`, such as another tab or damage.
pub var outside_changes = 0

// The slot refuses damaged text, and puts it aside when it next saves. It doesn't say when such
// text arrives, so that's watched for separately.
live store = storage.slot(
  storage_key,
  new_game,
  from_text: read_save,
  on.outside_change: @outside_changes += 1,
)

live other_tabs = storage.watch(storage_key, on.outside_change: _ = update_damage())

// Damaged text is `rescued` as soon as it's found, and what's left of it then stands in for the
// slot's value. The game's next save ends that. If the browser has no room for the save, the text
// stays in storage, and is `superseded` so that it isn't rescued again.
type Damage = absent | rescued(Text) | superseded(Text)

fn damage_of(damaged_text: Text?) -> Damage { :rescued(damaged_text else return :absent) }

fn Damage.text(self) -> Text? {
  if self is :rescued(text) | :superseded(text) { text } else { none }
}

var damage = damage_of(read_damaged_text())

pub live rescued_text: Text? = if @damage is :rescued(text) { text } else { none }
pub live current = if @damage is :rescued(text) { rescue(text) } else { @store.value }

// Returns false, and changes nothing, unless the saved week is the one that the player has `seen`.
pub fn apply(seen: Week, change: Change) -> Bool {
  // A frozen tab may not have heard of the damage, and has to tell the player before it saves.
  if update_damage() == :new_damage { return false }
  if @damage is :rescued(text) {
    if @current.week != seen { return false }
    store_rescue()
    @damage = :superseded(text)
  }

  is_changed = store_change(seen, change)

  // `other_tabs` doesn't hear this tab's saves. If this one replaced the damaged text, that has to
  // be forgotten now, or the same damage would go unnoticed the next time.
  _ = update_damage()
  is_changed
}

// app.stet lets only these two write to storage. A claim can't see into a slot, so keep each to the
// one line that hands it a proved function's work.
fn store_change(seen: Week, change: Change) -> Bool {
  claim never uses SavedGame.new

  @store.change(saved => saved.apply(seen, change))
}

fn store_rescue() {
  claim never uses SavedGame.new except [rescue]

  if read_damaged_text() is some(text) { @store.set(rescue(text)) }
}

fn read_damaged_text() -> Text? {
  text = try Storage.get(:local, storage_key)
  if read_save(text) is none { text } else { none }
}

type Finding = new_damage | nothing_new

// Brings `damage` up to date with what's in storage.
fn update_damage() -> Finding {
  found = read_damaged_text()
  if found == @damage.text() { return :nothing_new }
  @damage = damage_of(found)
  if found is none { return :nothing_new }

  @outside_changes += 1
  :new_damage
}
