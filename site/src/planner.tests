import ./dice { Throw }
import ./helpers { idle, potter, week_at }
import ./week { WeekNumber }

fn summary(week: Week) -> List<Text> {
  warnings(week)
    .map(it => "{it.appointment.errand.name}: {it.stuck.map(color => color.name).join(" ")}")
}

// In the first week, the dentist is due on turn 4 and the interview on turn 6.
test "a die is warned about once it has more faces than there are spare turns" {
  var week = Week(1)
  expect summary(week) == ["dentist: cherry pear plum"]
  potter(edit week, [Throw { cherry: 1, pear: 1 }])
  expect summary(week) == ["dentist: cherry pear plum", "interview: plum"]
  potter(edit week, [Throw { cherry: 2 }])
  expect summary(week) == ["dentist: cherry pear plum", "interview: pear plum"]
  week.play(:dentist, Throw { cherry: 3 })
  expect summary(week) == ["interview: pear plum"]
}

test "a die with no warning does refill in time, if it's rolled on every turn" (
  number: WeekNumber,
  hands: List<u8>,
) {
  var week = Week(number)
  for hand in hands[..min(hands.size, 27)] {
    potter(edit week, [week.dice.throws(Color.all[..1 + hand % 3])[0]])
  }

  // This covers the appointments that haven't opened yet too, and the dice that start out full.
  for appointment in week.agenda.appointments.filter(it => it.due >= week.turn()) {
    for color in Color.all {
      var trial = copy week
      while trial.turn() < appointment.due {
        potter(edit trial, [trial.dice.throws([color])[0]])
        if trial.dice.die(color).is_full() { break }
      }

      is_warned = warnings(week).any(it => it.appointment == appointment and it.stuck.has(color))
      expect is_warned == not trial.dice.die(color).is_full()
    }
  }
}

test "the dice with no warning all refill in time, without missing a deadline on the way" (
  number: WeekNumber,
  hands: List<u8>,
) {
  var week = Week(number)
  for hand in hands[..min(hands.size, 27)] {
    potter(edit week, [week.dice.throws(Color.all[..1 + hand % 3])[0]])
  }

  for appointment in pending(week).filter(it => it.due > week.turn()) {
    var trial = copy week
    var waiting = Color.all.filter(
      color => not warnings(week).any(it => it.appointment == appointment and it.stuck.has(color))
    )
    while not waiting.is_empty() {
      due_now = trial.open_appointments().first_where(it => it.due == trial.turn())
      trial.play(due_now?.errand else trial.pastimes()[0], trial.dice.throws(waiting)[0])
      waiting.retain(color => not trial.dice.die(color).is_full())
    }

    expect status(trial, appointment) is :upcoming | :open
    expect trial.diary[week.turn()..].all(entry => entry.missed.is_empty())
  }
}

// This is as tight as it gets. In week 7, the taxes open on turn 20 and are due on turn 24.
test "a die with five faces left refills just in time for an errand that hasn't opened" {
  var week = week_at(7, 19)
  taxes = week.agenda.appointments[7]
  expect taxes == Appointment { errand: :taxes, opens: 20, due: 24 }
  expect status(week, taxes) == :upcoming and week.dice.plum.left.size == 5
  expect not warnings(week).any(it => it.appointment == taxes and it.stuck.has(:plum))

  drain_before(edit week, taxes, :plum, [:pear, :plum], [3, 1, 4, 1, 5, 9])
  expect week.dice.plum.is_full() and week.turn() == 24 and week.offers(:taxes)
}

test "each appointment has its status" {
  var week = Week(1)
  week.play(:interview, Throw { cherry: 6, pear: 6, plum: 6 })
  idle(edit week, 4)
  week.play(:bookcase, Throw { cherry: 1 })
  expect week.agenda.appointments[..5].map(it => status(week, it))
    == [:missed, :won(0), :lost(5), :open, :upcoming]
}
