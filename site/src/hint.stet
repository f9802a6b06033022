// A rule of thumb for what to play. It looks at nothing but the week so far.
import ./agenda { Appointment }
import ./dice { Color, Dice, Throw }
import ./die { Die }
import ./draining { is_worth_draining, worth_draining }
import ./errands { Errand }
import ./planner { next_due }
import ./week { Week }

// `drain` and `pass` have the appointment that's being waited for.
pub type Reason = due_now | ready | drain(Appointment) | pass(Appointment)

pub data Hint { errand: Errand, hand: List<Color>, reason: Reason }

// This is none once no deadline is left.
pub fn hint_for(week: Week) -> Hint? {
  claim (result is none) == (next_due(week) is none)
  claim if result is some(hint) { week.offers(hint.errand) and not hint.hand.is_empty() }

  // Nobody misses a deadline by following a hint, or by doing as they like when there's none.
  claim if result is some(hint) { week.missed_by(hint.errand).is_empty() }
  claim if result is none {
    every errand: Errand { week.missed_by(errand).is_empty() }
  }

  next = try next_due(week)
  prove every errand: Errand {
    week.missed_by(errand)
      .all(missed => missed == next.errand and next.due == week.turn() and missed != errand)
  }

  if next.due == week.turn() {
    return Hint { errand: next.errand, hand: Color.all, reason: :due_now }
  }

  if ready_big_deal(week) is some(big_deal) {
    return Hint { errand: big_deal.errand, hand: Color.all, reason: :ready }
  }

  if week.is_ready(next.errand) {
    return Hint { errand: next.errand, hand: Color.all, reason: :ready }
  }

  to_drain = worth_draining(week.dice, next.spare_turns(week.turn()))
  if not to_drain.is_empty() {
    return Hint { errand: best_pastime(week, to_drain), hand: to_drain, reason: :drain(next) }
  }

  hand: List<Color> = [poorest_die(week.dice)]
  Hint { errand: best_pastime(week, hand), hand, reason: :pass(next) }
}

// However the hint's dice land, it's a move that `Week.play` accepts.
pub proof fn any_throw_of_a_hint_is_playable(week: Week, hint: Hint, throw: Throw) {
  require hint_for(week) == hint and week.dice.throws(hint.hand).has(throw)
  claim week.offers(hint.errand) and throw != Throw {} and week.dice.can_show(throw)
}

// Of the big deals that are ready, the one that's due first.
fn ready_big_deal(week: Week) -> Appointment? {
  week.agenda.appointments.first_where(it => it.errand.kind == :big and week.is_ready(it.errand))
}

// The die whose faces average lowest, or the first of those that tie.
fn poorest_die(dice: Dice) -> Color {
  claim every other: Color {
    not averages_less(dice.die(other), dice.die(result))
      and (Int(other) >= Int(result) or averages_less(dice.die(result), dice.die(other)))
  }

  poorer = if averages_less(dice.pear, dice.cherry) { Color.pear } else { Color.cherry }
  if averages_less(dice.plum, dice.die(poorer)) { :plum } else { poorer }
}

fn averages_less(die: Die, other: Die) -> Bool {
  die.left.sum() * other.left.size < other.left.sum() * die.left.size
}

// The trifle, unless the sulk does better on average.
fn best_pastime(week: Week, hand: [Color]) -> Errand {
  claim week.pastimes().has(result)

  (trifle, sulk) = (week.pastimes()[0], week.pastimes()[1])
  if total_gain(week, sulk, hand) > total_gain(week, trifle, hand) { sulk } else { trifle }
}

// What the stakes take off the cloud, added up over all of the hand's throws.
fn total_gain(week: Week, errand: Errand, hand: [Color]) -> Int {
  odds = week.odds(errand, hand)
  odds.wins * errand.kind.reward - (odds.throws - odds.wins) * errand.kind.risk
}
