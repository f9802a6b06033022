import test_tabs { BrowserTab, css, open_tab }
import ./helpers { idle, tuesday_morning, week_after }
import ./page_helpers {
  damaged_save_of, open_phone, open_week, overhang, roll, saved_week, storage_key,
}

with test_tabs

test "a roll that would miss a deadline says so first" {
  tab = open_week(tuesday_morning())
  expect tab.texts(css("#errand-dentist .tag")) == ["Last chance"]
  tab.click(css("#errand-dentist"))
  expect tab.count(css(".caution")) == 0
  tab.click(css("#errand-fern"))
  expect tab.texts(css(".caution"))
    == ["You'd miss “See the dentist”, and the cloud would grow by 4."]
  roll(tab)
  expect tab.count(css("#errand-dentist")) == 0
}

test "the chart has a bar for each total that can come up, and colors those that would do" {
  tab = open_week(tuesday_morning())
  tab.click(css("#die-plum"))
  tab.click(css("#errand-dentist"))

  // The totals are 6, 7, 7, 8, 11 and 12, and the dentist needs 8.
  heights =
    [6, 7, 8, 11, 12].map(total => tab.attribute(css("[data-total='{total}']"), "height") else "")
  expect heights == ["22", "44", "22", "22", "22"] and tab.count(css(".spread rect")) == 5
  expect tab.count(css(".wins rect")) == 3 and tab.texts(css(".wins text"))[0] == "8"
}

test "a hopeless try at an appointment is pointed out" {
  tab = open_tab("/")
  tab.click(css("#errand-interview"))
  expect tab.count(css(".caution")) == 0
  tab.click(css("#die-plum"))
  expect tab.texts(css(".caution")) == ["These dice can't make it, and you only get one try."]
}

// Each has to be wholly in the window, and below any notices.
fn shows_sentence_and_buttons(tab: BrowserTab, width: Int, height: Int) -> Bool {
  above = if tab.count(css(".notice")) > 0 { tab.bounding_boxes(css(".notice")) } else { [] }
  top = above.map(notice => notice.y + notice.height).last() else 0.0
  ["#hint-sentence", "#hint", "#roll"].all(target => {
    box = tab.bounding_box(css(target))
    box.height > 10.0 and box.y >= top and overhang(tab, css(target), width, height) <= 0.0
  })
}

// The windows are on both sides of each size at which the layout changes.
test "in any window, wherever it's scrolled to, a hint's sentence comes into view with Hint and Roll" {
  set_time_limit(120s)
  var week = week_after([(:dentist, 1, 2, 6), (:interview, 2, 1, 5)])
  (turns, has_notices) = each((12, false), (25, false), (12, true))
  idle(edit week, turns)
  tab = open_week(week)
  if has_notices {
    tab.store(:local, storage_key, damaged_save_of(week))
    tab.visit("/?week=seven")
    expect tab.count(css(".notice")) == 2
  }

  for (width, height) in [
    (390, 800), (360, 640), (568, 320), (640, 543), (844, 390), (700, 544), (1024, 768),
    (1055, 400), (1056, 400), (1280, 500),
  ] {
    tab.resize(width, height)
    for distance in [-9000.0, 9000.0] {
      tab.scroll_by(css("html"), 0.0, distance)
      tab.press("h")
      expect shows_sentence_and_buttons(tab, width, height)
    }
  }
}

test "on a phone that's held sideways, Hint leaves its sentence, Hint and Roll in sight" {
  set_time_limit(120s)
  (width, height, is_touch) =
    each((844, 390, true), (667, 375, true), (800, 360, true), (932, 430, true), (640, 400, false))
  tab = open_phone("/", width: width, height: height, is_touch: is_touch)
  button = tab.bounding_box(css("#roll"))
  tab.scroll_by(css("html"), 0.0, button.y + (button.height - F64(height)) / 2.0)
  if is_touch { tab.tap("Hint") } else { tab.click("Hint") }
  expect shows_sentence_and_buttons(tab, width, height)
  if is_touch { tab.tap(css("#roll")) } else { tab.click(css("#roll")) }
  expect saved_week(tab).diary.map(entry => entry.errand) == [:dentist]
}
