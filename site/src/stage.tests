import test_tabs { css, open_tab }
import ./dice { Throw }
import ./helpers { tuesday_morning }
import ./page_helpers { open_week }
import ./week { Week }

with test_tabs

test "the cloud starts at full size" {
  tab = open_tab("/")
  expect tab.texts(css(".meter")) == ["Cloud: 100%"]
  expect tab.count(css("#stage .rain")) == 8
}

test "the stage says what each kind of errand is for" {
  tab = open_tab("/")
  expect tab.texts(css(".briefing")) == ["Trifle: little to lose, so a good place for bad rolls."]
  tab.click(css("#errand-chess"))
  expect tab.texts(css(".briefing")) == ["Sulk: for once, you want to roll low."]
  tab.click(css("#errand-interview"))
  expect tab.texts(css(".briefing")) == ["Big deal: one try, by Tuesday afternoon at the latest."]
}

test "the stage shows the last roll until the next errand is picked" {
  var week = Week(1)
  week.play(:interview, Throw { cherry: 6, pear: 4, plum: 3 })
  tab = open_week(week)
  expect tab.texts(css(".when")) == ["Monday morning"]
    and tab.texts(css(".meter")) == ["Cloud: 82%"]
  expect tab.attribute(css("#stage .sulker"), "data-outcome") == "won"
  expect tab.count(css("#stage .rain")) == 6

  tab.click(css("#errand-dentist"))
  expect tab.texts(css(".briefing")) == ["Chore: one try, by Tuesday morning at the latest."]
  expect tab.texts(css(".when")) == ["Monday lunchtime"]
  expect tab.attribute(css("#stage .sulker"), "data-outcome") == "pending"
}

test "the stage reads out the dice, the total, the chance and what it did to the cloud" {
  var week = tuesday_morning()
  week.play(:interview, Throw { cherry: 5, pear: 2, plum: 4 })
  tab = open_week(week)
  expect tab.attribute(css("#stage [data-die=cherry] .face"), "aria-label") == "5"
  expect tab.attribute(css("#stage [data-die=plum] .face"), "aria-label") == "4"
  expect tab.texts(css("#stage .score")) == ["11 needing 13 or more (42%)"]
  expect tab.texts(css("#stage .sound")) == ["NEXT!"]
  expect tab.texts(css("#stage .missed")) == ["Missed “See the dentist”, which added 4."]
  expect tab.texts(css("#stage .tag")) == ["Cloud +14"]
    and tab.texts(css(".meter")) == ["Cloud: 111%"]
}

test "the gauge and the cloud's area are drawn to its size" {
  var week = Week(1)
  week.play(:interview, Throw { cherry: 6, pear: 4, plum: 3 })
  week.play(:toast, Throw { cherry: 5 })
  tab = open_week(week)
  expect tab.texts(css(".meter")) == ["Cloud: 81%"]
  expect tab.attribute(css(".gauge div"), "style") == "width: 81%;"
  expect tab.attribute(css("#stage .cloud"), "style") == "scale: 0.9;"
}
