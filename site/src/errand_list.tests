import test_tabs { BrowserTab, css }
import ./helpers { tuesday_morning }
import ./page_helpers { open_week }

with test_tabs

test "an errand that Tab reaches isn't hidden behind the dice" {
  tab = open_week(tuesday_morning())
  tab.resize(1024, 768)
  tab.press_in(css("#errand-speech"), "tab")
  expect tab.is_focused(css("#errand-fern"))
  expect not tab.bounding_box(css("#errand-fern")).overlaps(tab.bounding_box(css(".throwing")))
}

// Whether all of the target is in the window and clear of the dice, to within a pixel.
fn is_in_sight(tab: BrowserTab, target: Str, window_height: Int) -> Bool {
  box = tab.bounding_box(target)
  box.y > -1.0
    and box.y + box.height < F64(window_height + 1)
    and not box.overlaps(tab.bounding_box(css(".throwing")))
}

// The dentist is due, so picking another errand adds a caution, which makes the dice's bar taller.
test "whichever key reaches an errand, in any window, it can be seen with its chance" {
  set_time_limit(120s)
  (width, height) = each((360, 640), (700, 560), (1024, 768), (844, 390), (1280, 500))
  key = each("tab", "e")
  tab = open_week(tuesday_morning())
  tab.resize(width, height)
  tab.focus(css(".bar:last-child"))
  for errand in ["dentist", "interview", "bookcase", "speech", "fern", "ducks"] {
    tab.press(key)
    state = if key == "tab" { ":focus" } else { "[aria-pressed=true]" }
    expect is_in_sight(tab, css("#errand-{errand}{state}"), height)
  }
}
