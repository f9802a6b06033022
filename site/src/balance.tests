// The game only works if draining the dice pays, so some plain players each try many weeks.
import random
import ./dice { Color }
import ./errands { Errand }
import ./hint { hint_for }
import ./week { Week }

type Player = hasty | sulker | hinted

// Does whatever is most urgent at once, with all three dice.
fn hasty_choice(week: Week) -> (Errand, List<Color>) {
  (week.open_appointments().first()?.errand else week.pastimes()[0], Color.all)
}

fn average(week: Week, color: Color) -> F64 {
  left = week.dice.die(color).left
  F64(left.sum()) / F64(left.size)
}

// Drains the poor dice on small things, and holds the good ones for a good chance or a deadline.
fn sulker_choice(week: Week) -> (Errand, List<Color>) {
  var poor = Color.all.filter(color => average(week, color) < 4.2)
  if poor.is_empty() {
    poor.push(Color.all.min_by(color => average(week, color)) else :cherry)
  }

  for it in week.open_appointments() {
    if it.due == week.turn() { return (it.errand, Color.all) }
    hand: List<Color> = if it.errand.kind == :big { Color.all } else { poor }
    if week.odds(it.errand, hand).percent() >= 70 { return (it.errand, hand) }
  }

  (week.pastimes().max_by(errand => week.odds(errand, poor).wins) else panic("no pastime"), poor)
}

fn hinted_choice(week: Week) -> (Errand, List<Color>) {
  hint = hint_for(week) else return hasty_choice(week)
  (hint.errand, hint.hand)
}

fn played_week(player: Player, number: Int) -> Week {
  var week = Week(number), rng = random.new(-number)
  while not week.is_over() {
    (errand, hand) = match player {
      :hasty => hasty_choice(week)
      :sulker => sulker_choice(week)
      :hinted => hinted_choice(week)
    }

    week.play(errand, rng.choice(week.dice.throws(hand)) else panic("no throw"))
  }

  week
}

test "wasting bad rolls on trifles leaves a much smaller cloud than rushing in" {
  var hasty = 0, sulker = 0
  for number in 1..=100 {
    hasty += played_week(:hasty, number).cloud()
    sulker += played_week(:sulker, number).cloud()
  }

  expect hasty / 100 > 65 and sulker / 100 < 40
}

// The owner's simulation won 63%. Over 4,000 big deals, that has a standard deviation of about 30.
test "following every hint misses no deadline, and wins about 63% of the big deals" {
  var won = 0
  for number in 1..=1000 {
    diary = played_week(:hinted, number).diary
    expect diary.all(entry => entry.missed.is_empty())
    won += diary.count(entry => entry.errand.kind == :big and entry.is_won())
  }

  expect 2420 <= won <= 2620
}
