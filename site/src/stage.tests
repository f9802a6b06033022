import test_tabs { css, open_tab }
import ./dice { Throw }
import ./page_helpers { open_week }
import ./week { Week }

with test_tabs

test "the cloud starts at full size" {
  tab = open_tab("/")
  expect tab.texts(css(".meter")) == ["Cloud: 100%"]
  expect tab.count(css("#stage .rain")) == 8
}

test "the stage shows the last roll until the next errand is picked" {
  var week = Week(1)
  week.play(:interview, Throw { cherry: 6, pear: 4, plum: 3 })
  tab = open_week(week)
  expect tab.texts(css(".when")) == ["Monday morning"]
    and tab.texts(css(".meter")) == ["Cloud: 82%"]
  expect tab.attribute(css("#stage .sulker"), "data-outcome") == "won"
  expect tab.count(css("#stage .rain")) == 6

  tab.click(css("#errand-toast"))
  expect tab.texts(css(".when")) == ["Monday lunchtime"]
  expect tab.attribute(css("#stage .sulker"), "data-outcome") == "pending"
}
