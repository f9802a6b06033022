import test_tabs { BrowserTab, css, open_tab }
import ./dice { Color, Throw }
import ./die { all_faces }
import ./errands { Errand }
import ./helpers { tuesday_morning }
import ./luck { Luck }
import ./page_helpers { faces_left, open_week, picks, roll, save_week, saved_week }
import ./week { Entry, Week }

with test_tabs

test "a roll needs an errand and a die" {
  tab = open_tab("/")
  roll(tab)
  expect tab.is_disabled("Pick an errand")
  tab.click(css("#errand-chess"))
  for die in ["#die-cherry", "#die-pear", "#die-plum"] { tab.click(css(die)) }
  expect tab.is_disabled("Pick at least one die")
  expect tab.texts(css(".chance")) == ["–", "–", "–", "–"]
}

test "a roll can land on any face that's left" {
  set_time_limit(120s)
  tab = open_tab("/")
  var seen = Set<Text>()
  for _ in 0..40 {
    roll(tab)
    for die in ["cherry", "pear", "plum"] {
      seen.add(die + (tab.attribute(css("#stage [data-die={die}] .face"), "aria-label") else ""))
    }

    tab.click("Start again")
    tab.click("Tear it out")
  }

  expect seen.size == 18
}

// The totals are 6, 7, 7, 8, 11 and 12. A fair count of each throw is 20, with a standard deviation
// of 4. Keeping the better of two rolls would bring the lowest down to about 3, and win about 90.
test "the Roll button makes each throw about as often, and wins about as often as it says" {
  set_time_limit(120s)
  week = tuesday_morning()
  tab = open_week(week)
  tab.click(css("#die-plum"))
  var entries = List<Entry>()
  for _ in 0..120 {
    save_week(tab, week)
    tab.click(css("#errand-dentist"))
    expect tab.texts(css("#errand-dentist .chance")) == ["50%"]
    roll(tab)
    entries.push(saved_week(tab).diary[4])
  }

  for cherry in [5, 6] {
    for pear in [1, 2, 6] {
      expect 8 <= entries.count(entry => entry.throw == Throw { cherry, pear }) <= 32
    }
  }

  expect 44 <= entries.count(entry => entry.is_won()) <= 76
}

// The tests below choose the numbers that the dice draw, so they can say exactly what Roll should
// play. This answers the other draws, which are those of the dice in the air.
shared type MiddlingLuck {}

MiddlingLuck is Luck {
  fn below(self, limit: Int) -> Int { limit / 2 }
}

// Plays a turn of `week`, on which the dice draw `drawn` out of `throws`. A second roll would land
// at the other end of the list, so that it turned a bad throw into a good one, or the reverse.
fn roll_drawing(tab: BrowserTab, week: Week, errand: Errand, drawn: Int, throws: Int) -> Entry {
  save_week(tab, week)
  tab.click(css("#errand-{errand.name}"))
  Luck.below.answer_next(drawn)
  Luck.below.answer_next(throws - 1 - drawn)
  roll(tab)

  diary = saved_week(tab).diary
  expect diary.size == week.turn() + 1 and diary[..week.turn()] == week.diary
  expect diary[week.turn()].errand == errand
  diary[week.turn()]
}

test "the first turn in README.md goes as it says" with Luck = MiddlingLuck {} {
  (drawn, face, chance) = each((0, 1, "42%"), (215, 6, "8%"))
  tab = open_tab("/")
  expect tab.texts(css("#errand-interview .chance, #errand-toast .chance")) == ["26%", "100%"]
  expect picks(tab) == ["Make toast", "Cherry", "Pear", "Plum"]
  Luck.below.answer_next(drawn)
  roll(tab)
  expect tab.texts(css(".meter")) == ["Cloud: 99%"]
  for color in Color.all {
    expect faces_left(tab, color) == all_faces.filter(it => it != face)
  }

  expect tab.texts(css("#errand-interview .chance")) == [chance]
}

test "of the 216 numbers that Roll can draw for Monday morning's interview, just 56 win"
    with Luck = MiddlingLuck {} {
  set_time_limit(300s)
  tab = open_week(Week(1))
  tab.click(css("#errand-interview"))
  expect tab.texts(css(".forecast")) == ["26%: 13 or more in 56 of 216 throws"]
  entries = List.filled_by(216, drawn => roll_drawing(tab, Week(1), :interview, drawn, 216))
  expect entries.count(entry => entry.is_won()) == 56
  expect Set.of(entries.map(entry => entry.throw)).size == 216
}

// Monday lunchtime of a week that offers the errand. Cherry has spent its 1, and Pear its 6.
fn week_offering(errand: Errand) -> Week {
  for number in 1..=100 {
    var week = Week(number)
    week.play(week.pastimes()[0], Throw { cherry: 1, pear: 6 })
    if week.offers(errand) { return week }
  }

  panic("no week offers this errand on Monday")
}

test "on every errand and with any dice, Roll plays its first throw, be it the lowest or the highest"
    with Luck = MiddlingLuck {} {
  set_time_limit(120s)
  errand = each(Errand.all)
  week = week_offering(errand)
  tab = open_week(week)

  // From all three dice, these clicks go through each of the seven hands.
  var is_held = [true, true, true]
  for color in [Color.cherry, :pear, :cherry, :plum, :pear, :cherry] {
    check_both_ends(tab, week, errand, is_held)
    tab.click(css("#die-{color.name}"))
    is_held[Int(color)] = not is_held[Int(color)]
  }

  check_both_ends(tab, week, errand, is_held)
}

fn check_both_ends(tab: BrowserTab, week: Week, errand: Errand, is_held: [Bool]) {
  throws = week.dice.throws(Color.all.filter(color => is_held[Int(color)]))
  totals = throws.map(throw => throw.total())
  expect totals.first() == totals.min() and totals.last() == totals.max()
  for drawn in [0, throws.size - 1] {
    expect roll_drawing(tab, week, errand, drawn, throws.size).throw == throws[drawn]
  }
}
