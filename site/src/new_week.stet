// The three ways to start a week, each of which replaces the diary.
import widgets/dialog
import ./notice_board
import ./pick
import ./save
import ./saved_game { Change }
import ./week { Week, WeekNumber }

pub fn ask_to_restart(seen: Week) {
  question = Question {
    title: "Start this week again?",
    detail: "The dice refill, and this week's diary is torn out.",
    decline: "Keep going",
  }

  await ask_to_start(seen, :restart_week, question)
}

pub fn ask_to_move_on(seen: Week) {
  question = Question {
    title: "Start week {seen.next_number()}?",
    detail: "This week's diary is torn out to make room, so read it first.",
    decline: "Not yet",
  }

  await ask_to_start(seen, :start_next_week, question)
}

// This is the week that a link names. It starts at once if there's nothing to lose.
pub fn offer_week(number: WeekNumber) {
  seen = copy save.current.week
  was_damaged = save.rescued_text is not none

  // Saving takes down the notice about a damaged save, which the player hasn't had time to read.
  if seen.diary.is_empty() and not was_damaged {
    _ = start(seen, :start_week(number))
    return
  }

  question = Question {
    title: "Play week {number}?",
    detail: what_is_lost(seen, was_damaged),
    accept: if seen.diary.is_empty() { "Play it" } else { tear_it_out },
    decline: "Keep my week",
  }

  await ask_to_start(seen, :start_week(number), question)
}

fn what_is_lost(week: Week, was_damaged: Bool) -> Text {
  damage = if was_damaged { "Your save was damaged. " } else { "" }
  if week.diary.is_empty() {
    return "{damage}You're in week {week.number}, and no turn was kept."
  }

  turns = week.turn().with_noun("turn", "turns")
  "{damage}Your diary of week {week.number} has {turns} in it, and is torn out to make room."
}

const tear_it_out = "Tear it out"

data Question { title: Text, detail: Text, accept: Text = tear_it_out, decline: Text }

// `seen` is the week that the question is about, so a yes can't tear out any other.
fn ask_to_start(seen: Week, change: Change, question: Question) {
  is_sure = await dialog.confirm(
    question.title,
    detail: question.detail,
    accept: question.accept,
    decline: question.decline,
    is_destructive: true,
  )
  if is_sure and start(seen, change) { Window.focus("roll") }
}

fn start(seen: Week, change: Change) -> Bool {
  if not save.apply(seen, change) {
    notice_board.post(:diary_kept)
    return false
  }

  pick.start_afresh()
  notice_board.clear_for(:new_week)
  true
}
