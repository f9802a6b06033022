import test_tabs { css, open_tab, wait }
import ./helpers { tuesday_morning }
import ./page_helpers { faces_left, open_week }

with test_tabs

test "a turn can be played by the keys" {
  tab = open_tab("/")
  for key in ["e", "e", "2", "3"] { tab.press(key) }
  expect tab.texts(css("#roll")) == ["Roll: See the dentist"]
  tab.press("r")
  wait(1s)
  expect faces_left(tab, :cherry).size == 5 and faces_left(tab, :pear).size == 6
  expect faces_left(tab, :plum).size == 6
}

test "no dice are rolled behind the rules" {
  tab = open_tab("/")
  tab.click("How to play")
  expect tab.is_visible("How to use up bad luck")
  tab.press("r")
  wait(1s)
  tab.click("Fine")
  expect not tab.is_visible("How to use up bad luck") and tab.count(css(".drawn")) == 0
}

test "starting again asks first, and then clears the week and the errand that was picked" {
  tab = open_week(tuesday_morning())
  tab.click(css("#errand-speech"))
  tab.click("Start again")
  tab.click("Keep going")
  expect tab.count(css(".drawn")) == 4

  tab.click("Start again")
  tab.click("Tear it out")
  expect tab.count(css(".drawn")) == 0 and faces_left(tab, :cherry).size == 6
  expect tab.texts(css("#roll")) == ["Roll: Make toast"] and tab.is_disabled("Start again")
}
