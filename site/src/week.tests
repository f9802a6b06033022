import ./helpers { potter, week_at }

fn Week.on_offer(self) -> List<Errand> { Errand.all.filter(errand => @offers(errand)) }

test "success shrinks the cloud, failure grows it, and a total that equals the goal succeeds" {
  var week = Week(1)
  week.play(:interview, Throw { cherry: 6, pear: 4, plum: 3 })
  week.play(:dentist, Throw { cherry: 5, pear: 2 })
  week.play(:chess, Throw { plum: 5 })
  week.play(:toast, Throw { cherry: 2 })
  expect week.diary.map(entry => entry.cloud) == [82, 86, 84, 85]

  // With no 6 on Cherry and no 4 on Pear, 8 takes 6 and 2 to 5, 5 and 3 to 5, or 3 and 5.
  expect week.diary[1].odds == Odds { wins: 8, throws: 25 }
}

test "an appointment gets one try, and the trifles come round in turn" {
  var week = Week(1)
  expect week.on_offer() == [:interview, :dentist, :toast, :chess]
  week.play(:dentist, Throw { cherry: 1 })
  week.play(:toast, Throw { cherry: 2 })
  expect week.on_offer() == [:interview, :crossword, :chess]
}

test "an errand can be done on the turn that it's due, and is missed after that" {
  var week = week_at(1, 4)
  expect week.offers(:dentist) and week.missed_by(:dentist) == []
  week.play(:chess, Throw { pear: 6 })
  expect week.diary[4].missed == [:dentist] and not week.offers(:dentist)
  expect week.cloud() == week.cloud_before(4) + 1 + 4
}

test "a turn needs an errand that's open, some dice, and faces that are left" {
  var week = Week(1)
  potter(edit week, [Throw { pear: 6 }])
  expect week.play(:speech, Throw { pear: 1 }) fails :not_on_offer
  expect week.play(:interview, Throw {}) fails :no_dice
  expect week.play(:interview, Throw { pear: 6 }) fails :spent_face
}

test "however a week is played, each appointment is tried or missed just once" (
  number: WeekNumber,
  choices: [u16; 28],
) {
  var week = Week(number)
  for choice in choices {
    errands = week.on_offer()
    throws = week.dice.throws(Color.all[..1 + choice % 3])
    week.play(errands[choice % errands.size], throws[choice % throws.size])
  }

  expect week.is_over() and week.on_offer() == []
  for it in week.agenda.appointments {
    tries = week.diary.count(entry => entry.errand == it.errand)
    expect tries + week.diary.count(entry => entry.missed.has(it.errand)) == 1
  }
}
