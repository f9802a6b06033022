import test_tabs { css, open_tab, wait }
import ./helpers {
  drained_dice, fives_and_sixes, hopeless_interview, idle, sour_dice, sure_interview, uneven_dice,
  week_after,
}
import ./page_helpers {
  damaged_save_of, hint_text, open_hinted, picks, roll, save_of, saved_text, saved_week,
  storage_key,
}
import ./week { Week }

with test_tabs

test "clicks while the dice are in the air do nothing" {
  tab = open_tab("/")
  tab.double_click(css("#roll"))
  tab.click(css("#errand-interview"))
  tab.click(css("#die-pear"))
  wait(2s)
  expect tab.texts(css(".diary .caption b")) == ["Make toast."]
  expect tab.attribute(css("#die-pear"), "aria-pressed") == "true"
  expect tab.is_disabled("Pick an errand")
}

test "on a first visit, Hint or H picks the dentist and all the dice, and plays and saves nothing" {
  tab = open_tab("/")
  tab.click(css("#die-pear"))
  if each(true, false) { tab.click("Hint") } else { tab.press("h") }
  wait(2s)
  expect picks(tab) == ["See the dentist", "Cherry", "Pear", "Plum"]
  expect hint_text(tab)
    == "“See the dentist” is ready, since draining won't help, so try it with all three dice."
  expect tab.texts(css(".chance")) == ["84%", "26%", "100%", "5%"]
  expect tab.count(css(".drawn")) == 0 and saved_text(tab) is none
}

test "a hint picks a big deal that's ready, unless another errand is due" {
  for (week, title) in [
    (drained_dice(), "Job interview"),
    (sure_interview(), "Job interview"),
    (hopeless_interview(), "Wedding speech"),
  ] {
    expect picks(open_hinted(week)) == [title, "Cherry", "Pear", "Plum"]
  }

  expect picks(open_hinted(fives_and_sixes())) == ["See the dentist", "Cherry", "Pear", "Plum"]
}

test "after a hint to drain, Roll throws just the dice that it picked" {
  tab = open_hinted(uneven_dice())
  expect picks(tab) == ["Water the fern", "Cherry", "Plum"] and hint_text(tab) != ""
  roll(tab)
  entry = saved_week(tab).diary[3]
  expect entry.errand == :fern and entry.throw.hand() == [:cherry, :plum]
  expect hint_text(tab) == ""
}

test "with no deadline left, a hint says so and changes no pick, and after that H does nothing" {
  var week = week_after([(:dentist, 1, 2, 6), (:interview, 2, 1, 5)])
  idle(edit week, 25)
  tab = open_hinted(week)
  expect hint_text(tab) == "No deadline is left, so roll whatever you like."
  expect picks(tab) == ["Cherry", "Pear", "Plum"]
  tab.click(css("#errand-chess"))
  tab.click(css("#die-cherry"))
  tab.click("Hint")
  expect picks(tab) == ["Lose at chess", "Pear", "Plum"] and hint_text(tab) != ""

  roll(tab)
  before = tab.screen()
  tab.press("h")
  expect tab.screen() == before and tab.count(css("#hint")) == 0
}

test "a hint's sentence goes for good when the pick changes, but not if it's only picked again" {
  tab = open_hinted(uneven_dice())
  tab.click(css("#errand-fern"))
  expect hint_text(tab) != ""

  (away, back) = each(("#die-pear", "#die-pear"), ("#errand-chess", "#errand-fern"))
  tab.click(css(away))
  expect hint_text(tab) == ""
  tab.click(css(back))
  expect hint_text(tab) == "" and picks(tab) == ["Water the fern", "Cherry", "Plum"]
}

test "a hint's sentence goes when the week is started again" {
  tab = open_hinted(uneven_dice())
  tab.click("Start again")
  tab.click("Tear it out")
  expect hint_text(tab) == ""
}

test "a hint's sentence goes when another tab plays the turn, or a frozen tab finds that it has" {
  first = open_hinted(uneven_dice())
  second = open_tab("/")
  second.click("Hint")
  expect hint_text(first) != ""
  roll(second)
  expect hint_text(first) == ""

  first.click("Hint")
  first.store(:local, storage_key, save_of(sour_dice()), is_heard: false)
  roll(first)
  expect hint_text(first) == "" and saved_week(first) == sour_dice()
}

// Week 1 with no moves is also what the slot holds while it can't read the save.
test "a hint's sentence goes when another tab replaces or removes a damaged save" {
  tab = open_tab("/")
  tab.store(:local, storage_key, damaged_save_of(sour_dice()))
  tab.click("Hint")
  expect hint_text(tab) != ""
  tab.store(:local, storage_key, each(some(save_of(Week(1))), none))
  expect tab.count(css(".drawn")) == 0 and hint_text(tab) == ""
  expect picks(tab) == ["Make toast", "Cherry", "Pear", "Plum"]
}

test "a hint does nothing while the dice tumble" {
  tab = open_tab("/")
  tab.click(css("#die-pear"))
  tab.click(css("#roll"))
  for _ in 0..2 {
    tab.press("h")
    expect tab.is_disabled("Hint") and hint_text(tab) == ""
    expect picks(tab) == ["Make toast", "Cherry", "Plum"]
    wait(600ms)
  }

  expect hint_text(tab) == "" and picks(tab) == ["Cherry", "Plum"] and tab.is_enabled("Hint")
}
