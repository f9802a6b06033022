import test_tabs { css, open_tab }
import ./helpers { tuesday_morning, uneven_dice, week_at }
import ./page_helpers { open_week, overhang, roll, save_week, sulk }

with test_tabs

test "the page names the week and the turn to play, also while it shows the last roll" {
  tab = open_tab("/")
  expect tab.texts(css(".this-turn")) == ["Week 1, Monday morning"]
  roll(tab)
  expect tab.texts(css(".this-turn")) == ["Week 1, Monday lunchtime"]
  expect tab.texts(css(".when")) == ["Monday morning"]
  save_week(tab, uneven_dice())
  expect tab.texts(css(".this-turn")) == ["Week 1, Monday evening"]

  save_week(tab, week_at(40, 27))
  expect tab.texts(css(".this-turn")) == ["Week 40, Sunday evening"]
  sulk(tab)
  expect tab.texts(css(".this-turn")) == ["Week 40 is over"]
}

test "the page fits a phone, a tablet and a laptop, with Roll in view" {
  tab = open_week(tuesday_morning())
  tab.click(css("#errand-dentist"))
  for (width, height) in [(360, 740), (820, 1100), (1280, 720)] {
    tab.resize(width, height)
    expect not tab.overflows_horizontally(css("html"))
    expect overhang(tab, css("#roll"), width, height) <= 0.0
  }
}

test "clicking about at random never breaks the page" {
  set_time_limit(120s)
  open_week(week_at(1, each(0, 12, 26, 28))).run_random_steps(30)
}
