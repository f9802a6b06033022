import test_tabs { css, open_tab }
import ./dice { Throw }
import ./helpers { idle, potter, tuesday_morning }
import ./page_helpers { open_week, roll, save_week }
import ./week { Week }

with test_tabs

test "the planner names each die that can't refill before each deadline" {
  tab = open_week(tuesday_morning())
  expect tab.is_visible("Too few turns to reach a refill")
  expect tab.texts(css(".shortfall > :first-child"))
    == ["Dentist: 0 turns to spare.", "Interview: 2 turns to spare."]
  expect tab.texts(css(".shortfall:nth-child(1) .tag")) == ["Cherry needs 2", "Pear needs 3"]
  expect tab.texts(css(".shortfall:nth-child(2) .tag")) == ["Pear needs 3", "Plum needs 6"]
  expect tab.texts(css(".shortfall .bad")) == ["Pear needs 3", "Pear needs 3"]
  tab.resize(390, 800)
  expect tab.texts(css(".errand:has(.no-refill) .title")) == ["See the dentist", "Job interview"]
}

// The parcel is due on turn 23, the vet on 25 and the cake on 26.
test "three deadlines close together each get their warning" {
  var week = Week(1)
  idle(edit week, 21)
  potter(edit week, [Throw { pear: 1 }])
  tab = open_week(week)
  expect tab.texts(css(".shortfall > *")) == [
    "Parcel: 1 turn to spare.", "Cherry needs 6", "Pear needs 5", "Plum needs 3",
    "Vet: 3 turns to spare.", "Cherry needs 6", "Pear needs 5",
    "Cake: 4 turns to spare.", "Cherry needs 6", "Pear needs 5",
  ]
}

// Once the dentist and the interview are done, the next deadline is the bookcase's, on turn 10.
test "dice with time to refill get no warning, and a turn can bring one on" {
  var week = Week(1)
  week.play(:dentist, Throw { cherry: 1 })
  week.play(:interview, Throw { cherry: 2 })
  idle(edit week, 2)
  tab = open_week(week)
  expect tab.is_visible("No refill is out of reach")
  tab.click(css("#die-pear"))
  tab.click(css(".errand:last-child"))
  roll(tab)
  expect tab.texts(css(".shortfall > *")) == ["Shelves: 5 turns to spare.", "Pear needs 6"]
}

test "the timeline shows how each appointment stands" {
  var week = tuesday_morning()
  week.play(:interview, Throw { cherry: 6, pear: 6, plum: 1 })
  week.play(:bookcase, Throw { pear: 1 })
  tab = open_week(week)
  expect tab.texts(css(".today")) == ["Tue"]
  expect tab.texts(css("[data-status='missed']")) == ["Dentist"]
  expect tab.texts(css("[data-status='went well']")) == ["Interview"]
  expect tab.texts(css("[data-status='flopped']")) == ["Shelves"]
  expect tab.attribute(css("[data-status='open']"), "data-tip")
    == "Wedding speech, open. Roll 12 or more, from Tuesday morning to Thursday afternoon."
}

test "on the turn that an errand is due, the marker is over the end of its bar" {
  var week = tuesday_morning()
  idle(edit week, 6)
  tab = open_week(week)
  bar = tab.bounding_box(css(".bar", text: "Shelves"))
  now = tab.bounding_box(css(".now"))
  expect (bar.x + bar.width - now.x - now.width).abs() < 3.0
  expect (bar.width - 7.0 * now.width).abs() < 5.0
}

// The dentist is due on turn 4. In week 2, the taxes open on turn 12 and are due on turn 16.
test "a full die is named before it's rolled, if it couldn't then refill in time" {
  tab = open_tab("/")
  expect tab.texts(css(".shortfall > *"))
    == ["Dentist: 4 turns to spare.", "Cherry needs 6", "Pear needs 6", "Plum needs 6"]

  var week = Week(2)
  idle(edit week, 11)
  save_week(tab, week)
  expect tab.texts(css(".shortfall:last-child > *"))
    == ["Taxes: 5 turns to spare.", "Cherry needs 6", "Pear needs 6"]
}
