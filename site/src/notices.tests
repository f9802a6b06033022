import test_tabs { css, open_tab, role, wait }
import ./helpers { week_at }
import ./page_helpers { notices, open_phone, open_week, roll, save_week }

with test_tabs

const unsaved = "Your changes couldn't be saved on this device."

test "a phone with no room says that it couldn't save, clear of the dice, Hint and Roll" {
  tab = open_phone("/?week=7", is_storage_full: true)
  expect tab.has_text(role(:alert), unsaved)
  expect not tab.bounding_box(role(:alert)).overlaps(tab.bounding_box(css(".throwing")))
  tab.tap(css("#roll"))
  wait(1s)
  expect tab.texts(css(".this-turn")) == ["Week 7, Monday lunchtime"]
  tab.tap("Hint")
  expect tab.count(css("#hint-sentence.given")) == 1 and tab.has_text(role(:alert), unsaved)
}

test "the notice that a save failed goes when it's dismissed, or once a save works" {
  tab = open_tab("/")
  tab.set_storage_full(true)
  roll(tab)
  expect notices(tab) == [unsaved]
  if each(true, false) {
    tab.click("Dismiss")
  } else {
    tab.set_storage_full(false)
    tab.click("Hint")
    roll(tab)
  }

  expect tab.count(role(:alert)) == 0
}

test "what's said about a postcard goes with its week, and doesn't come back at the next ending" {
  tab = open_week(week_at(1, 28))
  tab.click("Copy my week")
  expect tab.has_text(css(".toast"), "Copied. Go and tell someone.")
  tab.click("Start week 2")
  tab.click("Tear it out")
  expect tab.count(css(".toast")) == 0
  wait(1m)
  save_week(tab, week_at(2, 28))
  expect tab.count(css(".toast")) == 0
}

test "the notice that a save failed is at the top after a dialog too" {
  tab = open_week(week_at(1, 1))
  tab.set_storage_full(true)
  tab.visit("/?week=7")
  for control in ["Tear it out", "How to play", "Fine"] { tab.click(control) }
  expect tab.count(role(:alert)) == 1 and notices(tab) == [unsaved]
}
