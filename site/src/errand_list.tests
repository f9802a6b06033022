import test_tabs { css }
import ./helpers { tuesday_morning }
import ./page_helpers { open_week }

with test_tabs

test "an errand that Tab reaches isn't hidden behind the dice" {
  tab = open_week(tuesday_morning())
  tab.resize(1024, 768)
  tab.press_in(css("#errand-speech"), "tab")
  expect tab.is_focused(css("#errand-fern"))
  expect not tab.bounding_box(css("#errand-fern")).overlaps(tab.bounding_box(css(".throwing")))
}
