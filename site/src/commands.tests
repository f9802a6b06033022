import test_tabs { css, open_tab, wait }
import ./helpers { tuesday_morning, week_at }
import ./page_helpers { faces_left, open_week, saved_week }

with test_tabs

test "a turn can be played by the keys" {
  tab = open_tab("/")
  for key in ["e", "e", "2", "3"] { tab.press(key) }
  expect tab.texts(css("#roll")) == ["Roll: See the dentist"]
  tab.press("r")
  wait(1s)
  expect faces_left(tab, :cherry).size == 5 and faces_left(tab, :pear).size == 6
  expect faces_left(tab, :plum).size == 6
}

test "R spends no turn without an errand or without a die, and E starts from the first errand" {
  tab = open_week(tuesday_morning())
  tab.press("r")
  wait(1s)
  tab.press("e")
  expect tab.texts(css("#roll")) == ["Roll: See the dentist"]
  for key in ["1", "2", "3", "r"] { tab.press(key) }
  wait(1s)
  expect saved_week(tab) == tuesday_morning() and tab.is_disabled("Pick at least one die")
}

test "the keys do nothing once the week is over" {
  week = week_at(1, 28)
  tab = open_week(week)
  for key in ["e", "r"] { tab.press(key) }
  wait(1s)
  expect saved_week(tab) == week and tab.texts(css(".when")) == ["Sunday evening"]
}

test "no dice are rolled behind the rules" {
  tab = open_tab("/")
  tab.click("How to play")
  expect tab.is_visible("How to use up bad luck")
  tab.press("r")
  wait(1s)
  tab.click("Fine")
  expect not tab.is_visible("How to use up bad luck") and tab.count(css(".drawn")) == 0
}
