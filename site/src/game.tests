import test_tabs { BrowserTab, css, wait }
import ./helpers { week_at }
import ./page_helpers { open_week, panels, pick_sulk, save_of, saved_text, saved_week, storage_key }

with test_tabs

// Each way in which the page changes the save.
type Change = roll | restart | next_week | link

// Opens week 2, and takes every step of the change but the last. Returns the control that's left.
fn Change.begin(self) -> (BrowserTab, Text) {
  tab = open_week(week_at(2, if self == :next_week { 28 } else { 9 }))
  match self {
    :roll => {
      pick_sulk(tab)
      (tab, css("#roll"))
    }
    :restart => {
      tab.click("Start again")
      (tab, "Tear it out")
    }
    :next_week => {
      tab.click("Start week 3")
      (tab, "Tear it out")
    }
    :link => {
      tab.visit("/?week=7")
      (tab, "Tear it out")
    }
  }
}

// A tab that's frozen doesn't hear of other tabs' saves.
test "no control changes a week that the player wasn't looking at" {
  set_time_limit(120s)
  (tab, control) = each(Change.all).begin()
  (number, turn) = each((2, 3), (2, 10), (3, 0), (3, 9), (3, 28), (1, 28))
  elsewhere = save_of(week_at(number, turn), best_cloud: 40)
  tab.store(:local, storage_key, elsewhere, is_heard: false)
  tab.click(control)
  wait(2s)
  expect saved_text(tab) == elsewhere
  expect panels(tab) == turn
}

test "each control changes the week that the player was looking at" {
  (change, number, turn) =
    each((Change.roll, 2, 10), (:restart, 2, 0), (:next_week, 3, 0), (:link, 7, 0))
  (tab, control) = change.begin()
  tab.click(control)
  wait(2s)
  expect saved_week(tab).number == number and saved_week(tab).turn() == turn
}
