import test_tabs { css, open_tab }
import ./helpers { finished_week, tuesday_morning, week_at }
import ./page_helpers {
  faces_left, notices, open_save, open_week, panels, picks, roll, saved_week, stored_game, sulk,
}
import ./saved_game { SavedGame }
import ./week { Week }

with test_tabs

test "starting again asks first, and then clears the week and the errand that was picked" {
  tab = open_week(tuesday_morning())
  tab.click(css("#errand-speech"))
  tab.click("Start again")
  tab.click("Keep going")
  expect tab.count(css(".drawn")) == 4

  tab.click("Start again")
  tab.click("Tear it out")
  expect tab.count(css(".drawn")) == 0 and faces_left(tab, :cherry).size == 6
  expect tab.texts(css("#roll")) == ["Roll: Make toast"] and tab.is_disabled("Start again")
}

test "starting again says what's lost, picks up every die, and leaves a broken link's notice" {
  tab = open_save(`{"week":1,"moves":[{"errand":"toast","throw":{"pear":6}}]}`)
  tab.visit("/?week=seven")
  tab.click(css("#die-cherry"))
  expect picks(tab) == ["Pear", "Plum"]
  tab.click("Start again")
  expect tab.is_visible("Start this week again?")
  expect tab.is_visible("The dice refill, and this week's diary is torn out.")
  tab.click("Tear it out")
  expect picks(tab) == ["Make toast", "Cherry", "Pear", "Plum"]
  expect notices(tab) == ["That link is broken."]
  roll(tab)
  expect notices(tab) == []
}

test "starting again keeps the week's number and the driest week" {
  tab = open_week(week_at(3, 2), best_cloud: 40)
  tab.click("Start again")
  tab.click("Tear it out")
  expect stored_game(tab) == SavedGame(week: Week(3), best_cloud: 40)
}

test "starting again doesn't tear out a week that another tab finished while it was asking" {
  first = open_week(week_at(1, 27))
  second = open_tab("/")
  first.click("Start again")
  sulk(second)
  first.click("Tear it out")
  expect saved_week(first).is_over() and first.is_visible("Start week 2")
  expect first.is_visible("Another tab has moved the week on, so its diary has been kept.")
}

test "the next week starts afresh, can be played to its end, and remembers the last" {
  set_time_limit(120s)
  tab = open_week(finished_week())
  tab.click("Start week 2")
  tab.click("Not yet")
  expect panels(tab) == 28

  tab.click("Start week 2")
  tab.click("Tear it out")
  expect tab.texts(css(".meter")) == ["Cloud: 100%"] and faces_left(tab, :plum).size == 6
  expect tab.is_focused(css("#roll"))
  tab.reload()

  // Doing nothing but sulk misses every appointment, which adds 60, and three dice seldom win a
  // sulk.
  for _ in 0..28 { sulk(tab) }

  expect tab.has_text(css(".outcome"), "Your driest week ended at 124%.")
  expect tab.is_visible("Start week 3") and tab.is_focused(css("#verdict"))
}

test "the week with the largest number has an ending, and leads back to week 1" {
  tab = open_week(week_at(Int.max_value(), 28))
  tab.click("Start week 1")
  tab.click("Tear it out")
  roll(tab)
  expect tab.texts(css(".so-far")) == ["in week 1, the cloud has shrunk by 1%."]
}

// On a phone, this button appears just where Roll was.
test "one more tap after the last roll doesn't throw away the diary" {
  tab = open_week(week_at(1, 27))
  sulk(tab)
  tab.click("Start week 2")
  tab.reload()
  expect panels(tab) == 28
}

test "two tabs that both say yes only start one new week" {
  first = open_week(finished_week())
  second = open_tab("/")
  for tab in [first, second] { tab.click("Start week 2") }
  second.click("Tear it out")
  roll(second)
  first.click("Tear it out")
  expect saved_week(first).number == 2 and panels(first) == 1
  expect first.is_visible("Another tab has moved the week on, so its diary has been kept.")
}
