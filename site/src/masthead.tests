import test_tabs { css, open_tab, wait }
import ./helpers { tuesday_morning, week_at }
import ./page_helpers {
  faces_left, notices, open_save, open_week, picks, roll, saved_week, stored_game, sulk,
}
import ./saved_game { SavedGame }
import ./week { Week }

with test_tabs

test "a turn can be played by the keys" {
  tab = open_tab("/")
  for key in ["e", "e", "2", "3"] { tab.press(key) }
  expect tab.texts(css("#roll")) == ["Roll: See the dentist"]
  tab.press("r")
  wait(1s)
  expect faces_left(tab, :cherry).size == 5 and faces_left(tab, :pear).size == 6
  expect faces_left(tab, :plum).size == 6
}

test "R spends no turn without an errand or without a die, and E starts from the first errand" {
  tab = open_week(tuesday_morning())
  tab.press("r")
  wait(1s)
  tab.press("e")
  expect tab.texts(css("#roll")) == ["Roll: See the dentist"]
  for key in ["1", "2", "3", "r"] { tab.press(key) }
  wait(1s)
  expect saved_week(tab) == tuesday_morning() and tab.is_disabled("Pick at least one die")
}

test "the keys do nothing once the week is over" {
  week = week_at(1, 28)
  tab = open_week(week)
  for key in ["e", "r"] { tab.press(key) }
  wait(1s)
  expect saved_week(tab) == week and tab.texts(css(".when")) == ["Sunday evening"]
}

test "no dice are rolled behind the rules" {
  tab = open_tab("/")
  tab.click("How to play")
  expect tab.is_visible("How to use up bad luck")
  tab.press("r")
  wait(1s)
  tab.click("Fine")
  expect not tab.is_visible("How to use up bad luck") and tab.count(css(".drawn")) == 0
}

test "the rules teach which dice are worth draining" {
  tab = open_tab("/")
  tab.click("How to play")
  for words in ["worth draining", "a 1, 2 or 3 left", "no more faces left than there are turns"] {
    expect tab.has_text(css(".help"), words)
  }
}

test "starting again asks first, and then clears the week and the errand that was picked" {
  tab = open_week(tuesday_morning())
  tab.click(css("#errand-speech"))
  tab.click("Start again")
  tab.click("Keep going")
  expect tab.count(css(".drawn")) == 4

  tab.click("Start again")
  tab.click("Tear it out")
  expect tab.count(css(".drawn")) == 0 and faces_left(tab, :cherry).size == 6
  expect tab.texts(css("#roll")) == ["Roll: Make toast"] and tab.is_disabled("Start again")
}

test "starting again keeps the week's number and the driest week" {
  tab = open_week(week_at(3, 2), best_cloud: 40)
  tab.click("Start again")
  tab.click("Tear it out")
  expect stored_game(tab) == SavedGame(week: Week(3), best_cloud: 40)
}

test "starting again doesn't tear out a week that another tab finished while it was asking" {
  first = open_week(week_at(1, 27))
  second = open_tab("/")
  first.click("Start again")
  sulk(second)
  first.click("Tear it out")
  expect saved_week(first).is_over() and first.is_visible("Start week 2")
  expect first.is_visible("Another tab has moved the week on, so its diary has been kept.")
}

test "starting again says what's lost, picks up every die, and leaves a broken link's notice" {
  tab = open_save(`{"week":1,"moves":[{"errand":"toast","throw":{"pear":6}}]}`)
  tab.visit("/?week=seven")
  tab.click(css("#die-cherry"))
  expect picks(tab) == ["Pear", "Plum"]
  tab.click("Start again")
  expect tab.is_visible("Start this week again?")
  expect tab.is_visible("The dice refill, and this week's diary is torn out.")
  tab.click("Tear it out")
  expect picks(tab) == ["Make toast", "Cherry", "Pear", "Plum"]
  expect notices(tab) == ["That link is broken."]
  roll(tab)
  expect notices(tab) == []
}
