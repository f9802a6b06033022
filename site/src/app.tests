import test_tabs { css, open_tab, wait }
import ./dice { Throw }
import ./helpers { tuesday_morning, uneven_dice, week_at }
import ./page_helpers { faces_left, open_week, overhang, roll, save_week, saved_week, sulk }
import ./week { Entry, Week }

with test_tabs

test "Monday starts with toast, and the chances are those of ordinary dice" {
  tab = open_tab("/")
  expect tab.texts(css(".errand .title"))
    == ["See the dentist", "Job interview", "Make toast", "Lose at chess"]

  // Of 216 throws, 181 reach 8, 56 reach 13, all reach 3, and 10 stay under 6.
  expect tab.texts(css(".chance")) == ["84%", "26%", "100%", "5%"]
  expect tab.texts(css(".errand .tag")) == ["5 turns left", "7 turns left"]
  expect tab.texts(css("#errand-interview .terms"))
    == ["Roll 13 or more. Cloud −18, or +10 if it flops."]
  expect tab.texts(css("#roll")) == ["Roll: Make toast"]
}

test "the page names the week and the turn to play, also while it shows the last roll" {
  tab = open_tab("/")
  expect tab.texts(css(".this-turn")) == ["Week 1, Monday morning"]
  roll(tab)
  expect tab.texts(css(".this-turn")) == ["Week 1, Monday lunchtime"]
  expect tab.texts(css(".when")) == ["Monday morning"]
  save_week(tab, uneven_dice())
  expect tab.texts(css(".this-turn")) == ["Week 1, Monday evening"]

  save_week(tab, week_at(40, 27))
  expect tab.texts(css(".this-turn")) == ["Week 40, Sunday evening"]
  sulk(tab)
  expect tab.texts(css(".this-turn")) == ["Week 40 is over"]
}

test "the chances follow the dice in the hand" {
  tab = open_tab("/")
  tab.click(css("#die-pear"))
  expect tab.texts(css(".chance")) == ["42%", "0%", "97%", "28%"]
  expect tab.texts(css(".all-three")) == ["all 3: 84%", "all 3: 26%"]
  expect tab.texts(css(".forecast")) == ["97%: 3 or more in 35 of 36 throws"]
}

test "a roll needs an errand and a die" {
  tab = open_tab("/")
  roll(tab)
  expect tab.is_disabled("Pick an errand")
  tab.click(css("#errand-chess"))
  for die in ["#die-cherry", "#die-pear", "#die-plum"] { tab.click(css(die)) }
  expect tab.is_disabled("Pick at least one die")
  expect tab.texts(css(".chance")) == ["–", "–", "–", "–"]
}

test "a die loses a face with each roll and refills on the sixth, while the others keep theirs" {
  tab = open_tab("/")
  for die in ["#die-pear", "#die-plum"] { tab.click(css(die)) }
  for expected in [5, 4, 3, 2, 1, 6] {
    sulk(tab)
    expect faces_left(tab, :cherry).size == expected and faces_left(tab, :pear).size == 6
  }

  expect tab.texts(css(".die .tag")) == ["Refilled!", "Full", "Full"]
}

test "every chance is counted from just the faces that are drawn" {
  tab = open_week(tuesday_morning())
  tab.click(css("#die-plum"))
  expect faces_left(tab, :cherry) == [5, 6] and faces_left(tab, :pear) == [1, 2, 6]
  expect tab.texts(css(".die .tag")) == ["Sweet", "Sour", "Full"]
  expect tab.texts(css(".refill")) == ["Refills in 2 rolls", "Refills in 3 rolls"]

  // The totals are 6, 7, 7, 8, 11 and 12. The goals are 8, 13, 10, 12 and 3 or more, and 6 or less.
  expect tab.texts(css(".chance")) == ["50%", "0%", "33%", "17%", "100%", "17%"]

  // Plum then takes those totals to 13 in 0, 1, 1, 2, 5 and 6 ways, which is 15 of 36.
  expect tab.texts(css("#errand-interview .all-three")) == ["all 3: 42%"]
}

test "a die's tag only says how it tastes, since a sweet one may be worth draining" {
  tab = open_week(uneven_dice())
  expect faces_left(tab, :cherry) == [3, 4, 6]
  expect tab.texts(css(".die .tag")) == ["Sweet", "So-so", "Sour"]
}

test "a roll that would miss a deadline says so first" {
  tab = open_week(tuesday_morning())
  expect tab.texts(css("#errand-dentist .tag")) == ["Last chance"]
  tab.click(css("#errand-dentist"))
  expect tab.count(css(".caution")) == 0
  tab.click(css("#errand-fern"))
  expect tab.texts(css(".caution"))
    == ["You'd miss “See the dentist”, and the cloud would grow by 4."]
  roll(tab)
  expect tab.count(css("#errand-dentist")) == 0
}

test "the chart has a bar for each total that can come up, and colors those that would do" {
  tab = open_week(tuesday_morning())
  tab.click(css("#die-plum"))
  tab.click(css("#errand-dentist"))

  // The totals are 6, 7, 7, 8, 11 and 12, and the dentist needs 8.
  heights =
    [6, 7, 8, 11, 12].map(total => tab.attribute(css("[data-total='{total}']"), "height") else "")
  expect heights == ["22", "44", "22", "22", "22"] and tab.count(css(".spread rect")) == 5
  expect tab.count(css(".wins rect")) == 3 and tab.texts(css(".wins text"))[0] == "8"
}

test "a hopeless try at an appointment is pointed out" {
  tab = open_tab("/")
  tab.click(css("#errand-interview"))
  expect tab.count(css(".caution")) == 0
  tab.click(css("#die-plum"))
  expect tab.texts(css(".caution")) == ["These dice can't make it, and you only get one try."]
}

test "the dice only show remaining faces as they tumble, and land on what's recorded" {
  tab = open_week(tuesday_morning())
  tab.click(css("#errand-dentist"))
  tab.click(css("#roll"))
  var landed = ""
  for _ in 0..8 {
    landed = tab.attribute(css(".tumble [data-die=pear] .face"), "aria-label") else ""
    expect landed is "1" | "2" | "6"
    expect faces_left(tab, :pear) == [1, 2, 6] and tab.count(css(".drawn")) == 4
    wait(100ms)
  }

  wait(200ms)
  expect tab.attribute(css("#stage [data-die=pear] .face"), "aria-label") == landed
  expect tab.count(css(".drawn")) == 5
}

test "clicks while the dice are in the air do nothing" {
  tab = open_tab("/")
  tab.double_click(css("#roll"))
  tab.click(css("#errand-interview"))
  tab.click(css("#die-pear"))
  wait(2s)
  expect tab.texts(css(".diary .caption b")) == ["Make toast."]
  expect tab.attribute(css("#die-pear"), "aria-pressed") == "true"
  expect tab.is_disabled("Pick an errand")
}

test "the page fits a phone, a tablet and a laptop, with Roll in view" {
  tab = open_week(tuesday_morning())
  tab.click(css("#errand-dentist"))
  for (width, height) in [(360, 740), (820, 1100), (1280, 720)] {
    tab.resize(width, height)
    expect not tab.overflows_horizontally(css("html"))
    expect overhang(tab, css("#roll"), width, height) <= 0.0
  }
}

test "a roll can land on any face that's left" {
  set_time_limit(120s)
  tab = open_tab("/")
  var seen = Set<Text>()
  for _ in 0..40 {
    roll(tab)
    for die in ["cherry", "pear", "plum"] {
      seen.add(die + (tab.attribute(css("#stage [data-die={die}] .face"), "aria-label") else ""))
    }

    tab.click("Start again")
    tab.click("Tear it out")
  }

  expect seen.size == 18
}

// The totals are 6, 7, 7, 8, 11 and 12. A fair count of each throw is 20, with a standard deviation
// of 4. Keeping the better of two rolls would bring the lowest down to about 3, and win about 90.
test "the Roll button makes each throw about as often, and wins about as often as it says" {
  set_time_limit(120s)
  week = tuesday_morning()
  tab = open_week(week)
  tab.click(css("#die-plum"))
  var entries = List<Entry>()
  for _ in 0..120 {
    save_week(tab, week)
    tab.click(css("#errand-dentist"))
    expect tab.texts(css("#errand-dentist .chance")) == ["50%"]
    roll(tab)
    entries.push(saved_week(tab).diary[4])
  }

  for cherry in [5, 6] {
    for pear in [1, 2, 6] {
      expect 8 <= entries.count(entry => entry.throw == Throw { cherry, pear }) <= 32
    }
  }

  expect 44 <= entries.count(entry => entry.is_won()) <= 76
}

test "clicking about at random never breaks the page" {
  set_time_limit(120s)
  open_week(week_at(1, each(0, 12, 26, 28))).run_random_steps(30)
}

test "each face is drawn with its own number of pips" {
  tab = open_tab("/")
  for face in 1..=6 {
    expect tab.count(css("#die-pear [aria-label='{face}'] circle")) == face
  }
}
