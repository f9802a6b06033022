import test_tabs { css, role, wait }
import ./helpers { week_at }
import ./page_helpers {
  cut_off_save, damaged_save_of, notices, open_save, open_week, panels, save_week, storage_key,
}

with test_tabs

test "a dismissed notice leaves the keys working, and comes back if nothing has been saved" {
  tab = open_save(damaged_save_of(week_at(7, 3)))
  tab.click("Dismiss")
  expect notices(tab) == [] and panels(tab) == 3
  tab.press("e")
  expect tab.is_enabled(css("#roll"))
  tab.reload()
  expect notices(tab) == ["Your save was damaged. This is week 7, and 3 turns were kept."]
}

test "the notices about damage and a broken link outlast a hint, and each is dismissed alone" {
  damage = "Your save was damaged. This is week 1, and no turn was kept."
  link = "That link is broken."
  tab = open_save(cut_off_save)
  tab.visit("/?week=seven")
  tab.click("Hint")
  expect notices(tab) == [damage, link]
  (dismissed, left) = each(("#damage-notice", link), ("#link-notice", damage))
  tab.click(css("{dismissed} button"))
  expect notices(tab) == [left]
}

test "the notice about another tab stays until it's dismissed, or play goes on" {
  tab = open_week(week_at(1, 1))
  tab.click("Start again")
  save_week(tab, week_at(1, 2))
  tab.click("Tear it out")
  wait(10m)
  expect tab.texts(role(:alert))
    == ["Another tab has moved the week on, so its diary has been kept."]
  for control in each<List<Text>>(
    ["Dismiss"],
    ["Hint", css("#roll")],
    ["Start again", "Tear it out"],
  ) {
    tab.click(control)
  }

  expect tab.count(role(:alert)) == 0
}

test "a dismissed notice about damage comes back for other damage, and not for the same" {
  tab = open_save(damaged_save_of(week_at(7, 3)))
  tab.click("Dismiss")
  tab.store(:local, storage_key, damaged_save_of(week_at(7, 3)))
  expect notices(tab) == []
  tab.store(:local, storage_key, damaged_save_of(week_at(7, 2)))
  expect notices(tab) == ["Your save was damaged. This is week 7, and 2 turns were kept."]
}
