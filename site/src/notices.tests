import test_tabs { css, open_tab, role, wait }
import ./helpers { week_at }
import ./page_helpers {
  cut_off_save, damaged_save_of, notices, open_phone, open_save, open_week, overhang, roll,
  storage_key,
}

with test_tabs

const unsaved = "Your changes couldn't be saved on this device."

test "a phone with no room says that it couldn't save, clear of the dice, Hint and Roll" {
  tab = open_phone("/?week=7", is_storage_full: true)
  expect tab.has_text(role(:alert), unsaved)
  expect not tab.bounding_box(role(:alert)).overlaps(tab.bounding_box(css(".throwing")))
  tab.tap(css("#roll"))
  wait(1s)
  expect tab.texts(css(".this-turn")) == ["Week 7, Monday lunchtime"]
  tab.tap("Hint")
  expect tab.count(css("#hint-sentence.given")) == 1 and tab.has_text(role(:alert), unsaved)
}

test "the notice that a save failed goes when it's dismissed, or once a save works" {
  tab = open_tab("/")
  tab.set_storage_full(true)
  roll(tab)
  expect notices(tab) == [unsaved]
  if each(true, false) {
    tab.click("Dismiss")
  } else {
    tab.set_storage_full(false)
    tab.click("Hint")
    roll(tab)
  }

  expect tab.count(role(:alert)) == 0
}

test "the notice that a save failed is at the top after a dialog too" {
  tab = open_week(week_at(1, 1))
  tab.set_storage_full(true)
  tab.visit("/?week=7")
  for control in ["Tear it out", "How to play", "Fine"] { tab.click(control) }
  expect tab.count(role(:alert)) == 1 and notices(tab) == [unsaved]
}

test "in any window, scrolled or not, the notice about damage is in sight and clear of the controls" {
  set_time_limit(120s)
  (width, height) = each((360, 640), (844, 390), (1280, 720))
  tab = open_save(damaged_save_of(week_at(7, 3)))
  tab.resize(width, height)
  for control in ["h1", "#roll", "#errand-dentist"] {
    if control != "h1" { tab.focus(css(control)) }
    expect overhang(tab, css("#damage-notice"), width, height) <= 0.0
    expect not tab.bounding_box(css("#damage-notice")).overlaps(tab.bounding_box(css(control)))
  }

  expect not tab.overflows_horizontally(css("html"))
}

test "in any window, a broken link's notice is clear of a damaged save's, and of the controls" {
  set_time_limit(120s)
  (width, height) = each((360, 640), (844, 390), (1280, 720))
  tab = open_tab("/")
  tab.resize(width, height)
  tab.store(:local, storage_key, cut_off_save)
  tab.visit("/?week=seven")
  expect notices(tab)
    == ["Your save was damaged. This is week 1, and no turn was kept.", "That link is broken."]
  for control in ["#roll", "#errand-dentist"] {
    tab.focus(css(control))
    expect overhang(tab, css("#link-notice"), width, height) <= 0.0
    for other in ["#damage-notice", control] {
      expect not tab.bounding_box(css("#link-notice")).overlaps(tab.bounding_box(css(other)))
    }
  }
}
