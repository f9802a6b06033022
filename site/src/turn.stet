// Plays a turn, with the errand and the dice that are picked.
import ./cup { Cup }
import ./game
import ./notice_board
import ./pick
import ./save

pub live can_play = pick.errand is not none and not pick.hand.is_empty() and game.tumble is none

// The roll is saved before it's shown, so a reload in mid-air can't take it back.
pub action play() {
  skip if running

  errand = pick.errand else return
  if pick.hand.is_empty() { return }
  pick.forget_hint()
  notice_board.clear_for(:roll)
  before = copy game.week
  cup = Cup(before.dice, pick.hand)

  is_played = save.apply(before, :play(errand, cup))
  if is_played {
    await game.show_tumble(before, save.current.week.diary[before.turn()].throw)
  }

  pick.forget_errand()
}
