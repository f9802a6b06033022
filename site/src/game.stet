// The week that's being played, and what the player has picked for this turn.
import ./cup { Cup }
import ./dice { Color, Throw }
import ./errands { Errand }
import ./hint { hint_for }
import ./hint_words { explain }
import ./luck { Luck }
import ./notice_board
import ./save
import ./week { Week, WeekNumber }

// While the dice are rolling, the page goes on showing the week as it was `before`.
pub data Tumble { before: Week, showing: Throw, has_landed: Bool }

pub var tumble: Tumble? = none

pub live week = @tumble?.before else save.current.week
pub live best_cloud = save.current.best_cloud

// The dice stay in the hand from turn to turn, but the errand has to be picked each time.
pub var hand: List<Color> = Color.all
var choice: Errand? = none

// A new week starts with its first trifle picked, so that there's something to roll for at once.
pub live errand: Errand? = if @choice is none and @week.turn() == 0 {
  @week.pastimes()[0]
} else {
  @choice
}

// What the last hint said, until the pick or the turn changes.
pub var hint_sentence: Text? = none

pub live can_roll = @errand is not none and not @hand.is_empty() and @tumble is none

pub fn choose(errand: Errand) {
  if @tumble is not none { return }
  if @errand != errand { @hint_sentence = none }
  @choice = errand
}

pub fn forget_choice() {
  @choice = none
  @hint_sentence = none
}

pub fn toggle(color: Color) {
  if @tumble is none {
    @hand = Color.all.filter(other => @hand.has(other) != (other == color))
    @hint_sentence = none
  }
}

pub fn give_hint() {
  claim never uses Luck
  claim never uses Random
  claim never uses Storage

  if @tumble is not none or @week.is_over() { return }
  given = hint_for(@week)
  if given is some(hint) {
    @choice = hint.errand
    @hand = hint.hand
    Window.scroll_into_view("errand-{hint.errand.name}")
  }

  @hint_sentence = explain(@week, given)

  // If there isn't room for the errand too, the later of these win. Hint is beside Roll.
  Window.scroll_into_view("hint-sentence")
  Window.scroll_into_view("roll")
}

// The roll is saved before it's shown, so a reload in mid-air can't take it back.
pub action roll() {
  skip if running

  chosen = @errand else return
  if @hand.is_empty() { return }
  @hint_sentence = none
  notice_board.clear_for(:roll)
  before = copy @week
  cup = Cup(before.dice, @hand)

  is_played = save.apply(before, :play(chosen, cup))
  if is_played {
    await show_tumble(before, save.current.week.diary[before.turn()].throw)
  }

  @choice = none
}

// Even in the air, the dice only show faces that they have left.
fn show_tumble(before: Week, landing: Throw) {
  Window.scroll_into_view("stage")
  for _ in 0..5 {
    @tumble = Tumble { before, showing: before.dice.roll(landing.hand()), has_landed: false }
    await sleep(90ms)
  }

  @tumble = Tumble { before, showing: landing, has_landed: true }
  await sleep(450ms)
  @tumble = none
}

pub fn start_next_week(seen: Week) {
  if save.apply(seen, :start_next_week) { begin_week() } else { say_outdated() }
}

pub fn restart_week(seen: Week) {
  if save.apply(seen, :restart_week) { begin_week() } else { say_outdated() }
}

// This is only called as the page opens, so there's no pick to forget.
pub fn start_linked_week(seen: Week, number: WeekNumber) -> Bool {
  is_started = save.apply(seen, :start_week(number))
  if not is_started { say_outdated() }
  is_started
}

fn say_outdated() { notice_board.post(:diary_kept) }

fn begin_week() {
  @hand = Color.all
  forget_choice()
  notice_board.clear_for(:new_week)
  Window.focus("roll")
}
