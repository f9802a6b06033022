// The errand and the dice that are picked for this turn, by the player or by a hint.
import ./dice { Color }
import ./errands { Errand }
import ./game
import ./hint { hint_for }
import ./hint_words { explain }
import ./luck { Luck }
import ./save

// The dice stay in the hand from turn to turn, but the errand has to be picked each time.
pub var hand: List<Color> = Color.all
var choice: Errand? = none

// A new week starts with its first trifle picked, so that there's something to roll for at once.
pub live errand: Errand? = if @choice is none and game.week.turn() == 0 {
  game.week.pastimes()[0]
} else {
  @choice
}

// What the last hint said, until the pick or the turn changes.
pub var hint_sentence: Text? = none

pub fn choose(errand: Errand) {
  if game.tumble is not none { return }
  if @errand != errand { forget_hint() }
  @choice = errand
}

pub fn toggle(color: Color) {
  if game.tumble is not none { return }
  @hand = Color.all.filter(other => @hand.has(other) != (other == color))
  forget_hint()
}

pub fn give_hint() {
  claim never uses Luck
  claim never uses Random
  claim never uses Storage

  if game.tumble is not none or game.week.is_over() { return }
  given = hint_for(game.week)
  if given is some(hint) {
    @choice = hint.errand
    @hand = hint.hand
    Window.scroll_into_view("errand-{hint.errand.name}")
  }

  @hint_sentence = explain(game.week, given)

  // If there isn't room for the errand too, the later of these win. Hint is beside Roll.
  Window.scroll_into_view("hint-sentence")
  Window.scroll_into_view("roll")
}

pub fn forget_hint() { @hint_sentence = none }

pub fn forget_errand() {
  @choice = none
  forget_hint()
}

pub fn start_afresh() {
  @hand = Color.all
  forget_errand()
}

// After a change from elsewhere, the errand may no longer be on offer. A file's task runs before
// the page is drawn, so the old pick is never shown with the new week.
task follow_outside_changes {
  restart on save.outside_changes

  forget_errand()
}
