import test_tabs { BrowserTab, css, open_blank_tab, role, wait }

with test_tabs

const unsaved = "Your changes couldn't be saved on this device."

fn open_phone_with_no_room(address: Str) -> BrowserTab {
  tab = open_blank_tab()
  tab.add_touch_screen()
  tab.resize(390, 800)
  tab.set_storage_full(true)
  tab.visit(address)
  tab
}

test "a phone with no room says that it couldn't save, clear of the dice, Hint and Roll" {
  tab = open_phone_with_no_room("/?week=7")
  expect tab.has_text(role(:alert), unsaved)
  expect not tab.bounding_box(role(:alert)).overlaps(tab.bounding_box(css(".throwing")))
  tab.tap(css("#roll"))
  wait(1s)
  expect tab.texts(css(".this-turn")) == ["Week 7, Monday lunchtime"]
  tab.tap("Hint")
  expect tab.count(css("#hint-sentence.given")) == 1 and tab.has_text(role(:alert), unsaved)
}
