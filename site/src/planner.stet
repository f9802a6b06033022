// Looks ahead to the week's deadlines, and works out which dice can't refill before them.
import ./agenda { Appointment }
import ./dice { Color }
import ./die { Die }
import ./week { Week }

// A die is full at the end of each round of six rolls.
spec fn is_full_after(die: Die, more_rolls: Int) -> Bool { (die.rolls.size + more_rolls) % 6 == 0 }

// Whether the die can't reach a refill. A full die needs six rolls to reach its next one, unless
// there's no turn left on which to break into it.
pub fn is_stuck(die: Die, spare: Int) -> Bool {
  claim if spare <= 0 { result == not is_full_after(die, 0) }
  claim if spare > 0 {
    result == every rolls in 1..=spare { not is_full_after(die, rolls) }
  }

  prove is_full_after(die, die.left.size) and is_full_after(die, 0) == die.is_full()
  if spare > 0 { die.left.size > spare } else { not die.is_full() }
}

// The appointments that are still to come, whether or not they've opened.
fn pending(week: Week) -> List<Appointment> {
  claim every it: Appointment {
    result.has(it)
      == (week.agenda.appointments.has(it)
        and week.turn() <= it.due
        and every entry in week.diary { entry.errand != it.errand })
  }

  week.agenda.appointments.filter(it => status(week, it) is :upcoming | :open)
}

// The first deadline that's still to come, whether or not its errand has opened.
pub fn next_due(week: Week) -> Appointment? {
  claim (result is none) == pending(week).is_empty()
  claim if result is some(next) {
    pending(week).has(next) and every it in pending(week) { next.due <= it.due }
  }

  week.agenda.appointments.first_where(it => status(week, it) is :upcoming | :open)
}

// `stuck` has the dice that can't refill before the appointment is due.
pub data Warning { appointment: Appointment, stuck: List<Color> }

pub fn warnings(week: Week) -> List<Warning> {
  claim every appointment in pending(week) {
    every color: Color {
      is_stuck(week.dice.die(color), appointment.due - week.turn())
        == result.any(it => it.appointment == appointment and it.stuck.has(color))
    }
  }

  claim every it in result { pending(week).has(it.appointment) and it.stuck.size > 0 }

  pending(week)
    .map(appointment => Warning {
      appointment,
      stuck: stuck_dice(week, appointment.spare_turns(week.turn())),
    })
    .filter(warning => not warning.stuck.is_empty())
}

fn stuck_dice(week: Week, spare: Int) -> List<Color> {
  claim every color: Color { result.has(color) == is_stuck(week.dice.die(color), spare) }

  Color.all.filter(color => is_stuck(week.dice.die(color), spare))
}

// Nobody gives up on a refill that they could have had. However the week goes on from `now`, a die
// that was warned about doesn't finish its round of six on any turn up to the deadline.
pub proof fn no_false_alarms(now: Week, later: Week, warning: Warning, color: Color) {
  require warnings(now).has(warning) and warning.stuck.has(color)
  require now.turn() <= later.turn() <= warning.appointment.due
  require later.diary[..now.turn()] == now.diary
  claim later.dice.die(color).rolls.size / 6 == now.dice.die(color).rolls.size / 6
  claim now.dice.die(color).is_full() or not later.dice.die(color).is_full()

  // Each turn since has rolled the die at most once, which is too few for a refill.
  spec since = later.diary[now.turn()..]
  spec rolls = since.filter_map(entry => entry.throw.face(color)).size
  prove later.diary == now.diary + since

  // The die has gained just those rolls.
  prove later.dice.die(color).rolls.size == now.dice.die(color).rolls.size + rolls
  prove is_stuck(now.dice.die(color), warning.appointment.due - now.turn())

  // They're fewer than the faces that it had left.
  prove rolls < now.dice.die(color).left.size
}

// Whether the appointment is still to come, open or not, and has no warning about this die.
spec fn is_all_clear(week: Week, appointment: Appointment, color: Color) -> Bool {
  week.agenda.appointments.has(appointment)
    and week.turn() <= appointment.due
    and (every entry in week.diary { entry.errand != appointment.errand })
    and every it in warnings(week) { it.appointment != appointment or not it.stuck.has(color) }
}

// Nobody counts on a refill that they can't have. This plays out the plan that a die with no
// warning allows, which is to roll it on trifles until it refills, alone or with others. Whichever
// faces `luck` picks, no turn is refused, and the appointment is still to come. The game itself
// never calls this.
pub fn drain_before(
  edit week: Week,
  appointment: Appointment,
  color: Color,
  hand: [Color],
  luck: [Size; 6],
) {
  proved require is_all_clear(week, appointment, color) and hand.has(color)
  spec start = old week
  claim succeeds and week.dice.die(color).is_full()
  claim status(week, appointment) is :upcoming | :open

  // While there's a turn to spare, it isn't enough that the die was full to begin with.
  claim if start.turn() < appointment.due {
    week.dice.die(color).rolls.size > start.dice.die(color).rolls.size
  }

  if week.turn() == appointment.due { return }
  for at, pick in luck {
    invariant week.agenda.appointments.has(appointment)
    invariant every entry in week.diary { entry.errand != appointment.errand }
    invariant week.dice.die(color).rolls.size == start.dice.die(color).rolls.size + at
    invariant week.dice.die(color).left.size <= min(6 - at, appointment.due - week.turn())

    spec before = week.dice.die(color)
    throws = week.dice.throws(hand)
    throw = throws[pick % throws.size]
    prove throws.has(throw) and throw.face(color) is not none
    week.play(week.pastimes()[0], throw)
    prove week.dice.die(color).rolls.size == before.rolls.size + 1
    if week.dice.die(color).is_full() { return }
  }
}

pub type Status = upcoming | open | won(turn: Int) | lost(turn: Int) | missed

pub fn status(week: Week, appointment: Appointment) -> Status {
  // The timeline agrees with the diary, and with what's on offer.
  claim if week.agenda.appointments.has(appointment) {
    (result == :missed) == week.diary.any(entry => entry.missed.has(appointment.errand))
      and (result == :open) == week.offers(appointment.errand)
      and (result == :upcoming) == (week.turn() < appointment.opens)
  }

  claim if result is :won(turn) | :lost(turn) {
    week.diary[turn].errand == appointment.errand
      and week.diary[turn].is_won() == (result is :won(_))
  }

  if week.diary.find_where(entry => entry.errand == appointment.errand) is some(turn) {
    return if week.diary[turn].is_won() { :won(turn) } else { :lost(turn) }
  }

  prove if week.agenda.appointments.has(appointment) and week.turn() > appointment.due {
    week.diary[appointment.due].missed.has(appointment.errand)
  }

  if week.turn() < appointment.opens { return :upcoming }
  if week.turn() <= appointment.due { :open } else { :missed }
}
