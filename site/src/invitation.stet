// What the page does about the link that opened it.
import browser
import widgets/dialog
import ./game
import ./link { read_link }
import ./notice_board
import ./save
import ./week { Week, WeekNumber }

pub fn follow_link() {
  match read_link(Window.address()) {
    :absent => return
    :broken => notice_board.post(:broken_link)
    :week(number) => await offer_week(number)
  }

  // Otherwise a reload would follow the link again. A relative address keeps any user name and
  // password, which the browser insists on. The dot stops a path such as "//" from naming a host.
  location = window.location
  window.history.replace_state(none, "", "/." + location.pathname + location.hash)
}

fn offer_week(number: WeekNumber) {
  seen = copy save.current.week
  was_damaged = save.rescued_text is not none

  // Saving takes down the notice about a damaged save, which the player hasn't had time to read.
  if seen.diary.is_empty() and not was_damaged {
    _ = game.start_linked_week(seen, number)
    return
  }

  is_sure = await dialog.confirm(
    "Play week {number}?",
    detail: what_is_lost(seen, was_damaged),
    accept: if seen.diary.is_empty() { "Play it" } else { "Tear it out" },
    decline: "Keep my week",
    is_destructive: true,
  )
  if is_sure and game.start_linked_week(seen, number) { Window.focus("roll") }
}

fn what_is_lost(week: Week, was_damaged: Bool) -> Text {
  damage = if was_damaged { "Your save was damaged. " } else { "" }
  if week.diary.is_empty() {
    return "{damage}You're in week {week.number}, and no turn was kept."
  }

  turns = week.turn().with_noun("turn", "turns")
  "{damage}Your diary of week {week.number} has {turns} in it, and is torn out to make room."
}
