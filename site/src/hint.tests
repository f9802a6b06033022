import ./helpers {
  dice_with, drained_dice, fives_and_sixes, hopeless_interview, idle, sour_dice, sure_interview,
  uneven_dice, week_after, week_at,
}

fn pick(week: Week) -> (Errand, List<Color>) {
  hint = hint_for(week) else panic("there's no hint")
  (hint.errand, hint.hand)
}

test "an errand that's due comes first, even before a ready big deal" {
  expect fives_and_sixes().is_ready(:interview)
  expect pick(fives_and_sixes()) == (:dentist, Color.all)
}

test "an errand that's due is picked even if it can't be won" {
  low = week_after([(:toast, 6, 6, 6), (:crossword, 5, 5, 5), (:fern, 4, 4, 4), (:jar, 3, 3, 3)])
  expect low.odds(:dentist, Color.all).wins == 0 and pick(low) == (:dentist, Color.all)
}

test "a ready big deal comes before a chore that's due sooner, and the earliest due comes first" {
  expect drained_dice().is_ready(:dentist) and pick(drained_dice()) == (:interview, Color.all)
  expect pick(sure_interview()) == (:interview, Color.all)
  expect pick(hopeless_interview()) == (:speech, Color.all)

  both =
    week_after([(:dentist, 1, 1, 1), (:toast, 2, 2, 2), (:crossword, 3, 3, 3), (:fern, 4, 4, 4)])
  expect both.is_ready(:speech) and pick(both) == (:interview, Color.all)
}

test "the next errand due is picked if it's ready" { expect pick(Week(1)) == (:dentist, Color.all) }

test "otherwise the dice that are worth draining go on a trifle or a sulk" {
  expect pick(uneven_dice()) == (:fern, [:cherry, :plum])
  expect pick(sour_dice()) == (:fern, Color.all)
}

test "with nothing to drain, the poorest die goes on whichever does better" {
  week = week_after([(:dentist, 1, 1, 1), (:interview, 2, 2, 2), (:toast, 3, 3, 3)])
  expect pick(week) == (:chess, [:cherry])
}

test "the poorest die is the one with the lowest average, and ties go to Cherry, then Pear" {
  expect poorest_die(dice_with([5], [4, 6], [4, 5, 6])) == :cherry
  expect poorest_die(dice_with([6], [4, 5, 6], [5])) == :pear
  expect poorest_die(dice_with([6], [5], [4, 5])) == :plum
}

// With 4, 5 and 6 left, the fern always wins 1. Chess wins 2 twice and loses 1 once, which is as
// good.
test "a tie goes to the trifle, and the stakes count as well as the chance" {
  tied = week_after([(:toast, 1, 0, 0), (:crossword, 2, 0, 0), (:dentist, 3, 0, 0)])
  expect tied.pastimes() == [:fern, :chess] and best_pastime(tied, [:cherry]) == :fern

  // Without its 1, a die wins both toast and chess 4 times in 5.
  level = week_after([(:dentist, 1, 0, 0)])
  expect level.odds(:toast, [:cherry]) == level.odds(:chess, [:cherry])
  expect best_pastime(level, [:cherry]) == :chess
}

test "there's no hint once the last deadline has gone" {
  var week = week_at(1, 26)
  expect pick(week) == (:cake_contest, Color.all)
  for _ in 0..2 {
    idle(edit week, 1)
    expect hint_for(week) is none
  }
}
