// The week that's being played, and what the player has picked for this turn.
import storage
import ./dice { Color }
import ./errands { Errand }
import ./saved_game { SavedGame }

live store = storage.slot("use-up-the-bad-luck", SavedGame {}, on.outside_change: @choice = none)

pub live week = @store.value.week
pub live best_cloud = @store.value.best_cloud

// The dice stay in the hand from turn to turn, but the errand has to be picked each time.
pub var hand: List<Color> = Color.all
var choice: Errand? = none

// A new week starts with its first trifle picked, so that there's something to roll for at once.
pub live errand: Errand? = if @choice is none and @week.turn() == 0 {
  @week.pastimes()[0]
} else {
  @choice
}

pub fn choose(errand: Errand) { @choice = errand }

pub fn toggle(color: Color) {
  @hand = Color.all.filter(other => @hand.has(other) != (other == color))
}

pub fn roll() {
  chosen = @errand else return
  if @hand.is_empty() { return }
  throws = @week.dice.throws(@hand)
  throw = throws[Random.below(throws.size)]
  seen = copy @week

  // If another tab has played meanwhile, the chance that was shown no longer holds, so nothing is
  // rolled.
  @store.change(saved => if saved.week == seen { saved.week.play(chosen, throw) })
  @choice = none
}

pub fn start_next_week() {
  @store.change(saved => saved.start_next_week())
  @hand = Color.all
  Window.focus("roll")
}
