import test_tabs { BrowserTab, css, open_tab, role, wait }
import ./dice { Throw }
import ./die { all_faces }
import ./helpers { idle, potter, tuesday_morning, week_at }
import ./page_helpers {
  open_phone, open_week, overhang, roll, save_week, saved_text, saved_week, sulk,
}
import ./week { Week }

with test_tabs

fn shows_tip(tab: BrowserTab) -> Bool {
  tab.has_text(
    css(".warnings"),
    "worth draining if it has a 1, 2 or 3 left, and no more faces left than there are turns to spare",
  )
}

test "the planner names each die that can't refill before each deadline" {
  tab = open_week(tuesday_morning())
  expect tab.is_visible("Too few turns to reach a refill")
  expect tab.texts(css(".shortfall > :first-child"))
    == ["Dentist: 0 turns to spare.", "Interview: 2 turns to spare."]
  expect tab.texts(css(".shortfall:nth-child(1) .tag"))
    == ["Cherry needs 2 rolls", "Pear needs 3 rolls"]
  expect tab.texts(css(".shortfall:nth-child(2) .tag"))
    == ["Pear needs 3 rolls", "Plum needs 6 rolls"]
  expect tab.texts(css(".shortfall .bad")) == ["Pear needs 3 rolls", "Pear needs 3 rolls"]
  tab.resize(390, 800)
  expect tab.texts(css(".errand:has(.no-refill) .title")) == ["See the dentist", "Job interview"]
}

// The parcel is due on turn 23, the vet on 25 and the cake on 26.
test "three deadlines close together each get their warning" {
  var week = week_at(1, 21)
  potter(edit week, [Throw { pear: 1 }])
  tab = open_week(week)
  expect tab.texts(css(".shortfall > *")) == [
    "Parcel: 1 turn to spare.", "Cherry needs 6 rolls", "Pear needs 5 rolls", "Plum needs 3 rolls",
    "Vet: 3 turns to spare.", "Cherry needs 6 rolls", "Pear needs 5 rolls",
    "Cake: 4 turns to spare.", "Cherry needs 6 rolls", "Pear needs 5 rolls",
  ]
}

// Once the dentist and the interview are done, the next deadline is the bookcase's, on turn 10.
test "dice with time to refill get no warning, and a turn can bring one on" {
  var week = Week(1)
  week.play(:dentist, Throw { cherry: 1 })
  week.play(:interview, Throw { cherry: 2 })
  idle(edit week, 2)
  tab = open_week(week)
  expect tab.is_visible("No refill is out of reach") and shows_tip(tab)
  tab.click(css("#die-pear"))
  sulk(tab)
  expect tab.texts(css(".shortfall > *")) == ["Shelves: 5 turns to spare.", "Pear needs 6 rolls"]
}

test "the timeline shows how each appointment stands" {
  var week = tuesday_morning()
  week.play(:interview, Throw { cherry: 6, pear: 6, plum: 1 })
  week.play(:bookcase, Throw { pear: 1 })
  tab = open_week(week)
  expect tab.texts(css(".today")) == ["Tue"]
  expect tab.texts(css("[data-status='missed']")) == ["Dentist"]
  expect tab.texts(css("[data-status='went well']")) == ["Interview"]
  expect tab.texts(css("[data-status='flopped']")) == ["Shelves"]
  expect tab.attribute(css("[data-status='open']"), "data-tip")
    == "Wedding speech, open. Roll 12 or more, from Tuesday morning to Thursday afternoon."
}

test "on the turn that an errand is due, the marker is over the end of its bar" {
  var week = tuesday_morning()
  idle(edit week, 6)
  tab = open_week(week)
  bar = tab.bounding_box(css(".bar", text: "Shelves"))
  now = tab.bounding_box(css(".now"))
  expect (bar.x + bar.width - now.x - now.width).abs() < 3.0
  expect (bar.width - 7.0 * now.width).abs() < 5.0
}

// The dentist is due on turn 4. In week 2, the taxes open on turn 12 and are due on turn 16.
test "a full die is named before it's rolled, if it couldn't then refill in time" {
  tab = open_tab("/")
  expect tab.texts(css(".shortfall > *")) == [
    "Dentist: 4 turns to spare.",
    "Cherry needs 6 rolls",
    "Pear needs 6 rolls",
    "Plum needs 6 rolls",
  ]

  save_week(tab, week_at(2, 11))
  expect tab.texts(css(".shortfall:last-child > *"))
    == ["Taxes: 5 turns to spare.", "Cherry needs 6 rolls", "Pear needs 6 rolls"]
}

test "the tip shows beside the warnings until the first roll" {
  tab = open_tab("/")
  expect shows_tip(tab) and tab.count(css(".shortfall")) == 1
  for die in ["#die-pear", "#die-plum"] { tab.click(css(die)) }
  roll(tab)
  expect not shows_tip(tab)
  expect tab.texts(css(".shortfall > *")) == [
    "Dentist: 3 turns to spare.",
    "Cherry needs 5 rolls",
    "Pear needs 6 rolls",
    "Plum needs 6 rolls",
    "Interview: 5 turns to spare.",
    "Pear needs 6 rolls",
    "Plum needs 6 rolls",
  ]
}

test "the tip comes back with each week, and with one that's started again" {
  (turns, control) = each((1, "Start again"), (28, "Start week 2"))
  tab = open_week(week_at(1, turns))
  expect not shows_tip(tab)
  tab.click(control)
  tab.click("Tear it out")
  expect shows_tip(tab)
}

test "a die with one face left needs 1 roll" {
  var week = Week(1)
  potter(edit week, all_faces[..5].map(face => Throw { cherry: face }))
  potter(edit week, [Throw { pear: 1 }])
  expect open_week(week).texts(css(".shortfall > *")) == [
    "Interview: 0 turns to spare.", "Cherry needs 1 roll", "Pear needs 5 rolls",
    "Shelves: 4 turns to spare.", "Pear needs 5 rolls", "Plum needs 6 rolls",
  ]
}

test "three warnings that each name all the dice don't push the buttons down" {
  tab = open_tab("/")
  tab.resize(1060, 720)
  top = tab.bounding_box(css(".board")).y
  var week = Week(1)
  potter(edit week, all_faces[..4].map(face => Throw { pear: face }))
  potter(edit week, all_faces[4..].map(face => Throw { pear: face, plum: face }))
  idle(edit week, 16)
  save_week(tab, week)
  expect tab.count(css(".shortfall .tag")) == 9
  expect tab.bounding_box(css(".board")).y == top
}

fn sentences(tab: BrowserTab) -> List<Text> { tab.texts(role(:tooltip)) }

test "a tap on a bar says what its errand needs, and picks and saves nothing" {
  tab = open_phone("/?week=7")
  before = saved_text(tab)
  tab.tap(css(".bar", text: "Cake"))
  expect sentences(tab)
    == ["Cake contest, not open yet. Roll 13 or more, from Tuesday morning to Thursday afternoon."]
  tab.tap(css(".bar", text: "Speech"))
  expect sentences(tab)
    == ["Wedding speech, not open yet. Roll 12 or more, from Saturday morning to Sunday evening."]
  expect overhang(tab, role(:tooltip), 390, 800) <= 0.0
  expect tab.texts(css("#roll")) == ["Roll: Water the fern"]
  expect saved_text(tab) == before

  tab.tap(css("#roll"))
  expect sentences(tab) == [] and saved_week(tab).diary.map(entry => entry.errand) == [:fern]
}

test "in any window, a finger gets every sentence that a mouse does, wholly on screen" {
  set_time_limit(120s)
  (width, height) = each((320, 568), (844, 390), (1280, 800))
  tab = open_phone("/?week=7", width: width, height: height)
  var week = tuesday_morning()
  week.play(:interview, Throw { cherry: 6, pear: 6, plum: 1 })
  week.play(:bookcase, Throw { pear: 1 })
  save_week(tab, week)

  // Any other tooltip belongs in this test too, except an errand's deadline, which its bar gives.
  expect tab.count(css("[data-tip]:not(.errand .tag)")) == 9
  laptop = open_tab("/", browser: "laptop")
  save_week(laptop, week)
  for index in 1..=9 {
    bar = css(".bar:nth-child({index})")
    laptop.hover(bar)
    tab.tap(bar)
    wait(1s)
    expect sentences(tab) == sentences(laptop)
    expect overhang(tab, role(:tooltip), width, height) <= 0.0
    expect not tab.bounding_box(role(:tooltip)).overlaps(tab.bounding_box(css(".bars")))

    // The mouse's tooltip may lie over the next bar, and takes a moment to go.
    laptop.hover(css("h1"))
    wait(1s)
  }

  expect saved_week(tab) == week and tab.is_disabled("Pick an errand")
}

test "a tapped bar's sentence stays until the player taps elsewhere or scrolls" {
  set_time_limit(120s)
  tab = open_phone("/?week=7")
  for target in [css(".bar", text: "Cake"), css(".bar", text: "Cake"), role(:tooltip)] {
    tab.tap(target)
    wait(1m)
    expect sentences(tab).size == 1
  }

  match each("tap", "swipe", "wheel") {
    "tap" => tab.tap(css("h1"))
    "wheel" => tab.scroll_by(css("html"), 0.0, 40.0)
    else => {
      speech = css(".bar", text: "Speech")
      tab.finger_down(speech, 20.0, 5.0)
      tab.finger_move(speech, 20.0, -60.0)
      tab.finger_up()
    }
  }

  wait(1s)
  expect sentences(tab) == []
}

test "a click on a bar leaves no sentence behind, and Tab shows one" {
  tab = open_tab("/?week=7")
  tab.click(css(".bar", text: "Dentist"))
  tab.hover(css("h1"))
  wait(1s)
  expect sentences(tab) == []
  tab.press("tab")
  wait(1s)
  expect sentences(tab)
    == ["Job interview, open. Roll 13 or more, from Monday morning to Tuesday evening."]
}
