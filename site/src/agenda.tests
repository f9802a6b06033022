test "every week has four big deals and five chores, all different, and all can be met" (
  number: Int,
) {
  appointments = Agenda.for_week(number).appointments
  expect appointments.count(it => it.errand.kind == :big) == 4
  expect appointments.count(it => it.errand.kind == :chore) == 5
  expect Set.of(appointments.map(it => it.errand)).size == 9
  for at in 1..appointments.size { expect appointments[at - 1].due < appointments[at].due }
}

// A saved week is just its number and its moves, so changing this would spoil people's saves.
test "the first week is always the same" {
  agenda = Agenda.for_week(1)
  expect agenda.appointments.map(it => "{it.errand.name} {it.opens}-{it.due}").join(", ")
    == "dentist 0-4, interview 0-6, bookcase 4-10, speech 4-14, haircut 12-17, "
      + "driving_test 12-20, parcel 16-23, vet 20-25, cake_contest 20-26"
  expect (agenda.trifles + agenda.sulks).map(it => it.name).join(" ")
    == "toast crossword fern jar tea egg socks chess record ducks sofa poem cry"
}

test "so is a later week, which has nothing moved to the front" {
  agenda = Agenda.for_week(2)
  expect agenda.appointments.map(it => "{it.errand.name} {it.opens}-{it.due}").join(", ")
    == "haircut 0-5, audition 0-6, dentist 4-10, driving_test 4-13, taxes 12-16, "
      + "first_date 12-21, vet 16-22, bookcase 20-25, cake_contest 20-27"
  expect (agenda.trifles + agenda.sulks).map(it => it.name).join(" ")
    == "toast jar crossword fern egg tea socks poem cry sofa chess ducks record"
}

expect Agenda.for_week(2) != Agenda.for_week(3)
