// Hints, as the page gives them.
import test_tabs { BrowserTab, css, open_tab, wait }
import ./helpers {
  drained_dice, fives_and_sixes, hopeless_interview, idle, sour_dice, sure_interview, uneven_dice,
  week_after,
}
import ./page_helpers {
  damaged_save_of, open_phone, open_save, open_week, overhang, picks, roll, save_of, saved_text,
  saved_week, storage_key,
}

with test_tabs

fn sentence(tab: BrowserTab) -> Text { tab.texts(css("#hint-sentence")).join("") }

fn hinted(week: Week) -> BrowserTab {
  tab = open_week(week)
  tab.click("Hint")
  tab
}

test "on a first visit, Hint or H picks the dentist and all the dice, and plays and saves nothing" {
  tab = open_tab("/")
  tab.click(css("#die-pear"))
  if each(true, false) { tab.click("Hint") } else { tab.press("h") }
  wait(2s)
  expect picks(tab) == ["See the dentist", "Cherry", "Pear", "Plum"]
  expect sentence(tab)
    == "“See the dentist” is ready, since draining won't help, so try it with all three dice."
  expect tab.texts(css(".chance")) == ["84%", "26%", "100%", "5%"]
  expect tab.count(css(".drawn")) == 0 and saved_text(tab) is none
}

test "a hint picks a big deal that's ready, unless another errand is due" {
  for (week, title) in [
    (drained_dice(), "Job interview"),
    (sure_interview(), "Job interview"),
    (hopeless_interview(), "Wedding speech"),
  ] {
    expect picks(hinted(week)) == [title, "Cherry", "Pear", "Plum"]
  }

  tab = hinted(fives_and_sixes())
  expect picks(tab) == ["See the dentist", "Cherry", "Pear", "Plum"]
  expect sentence(tab) == "“See the dentist” is due on this turn, so try it with all three dice."
}

test "a hint to drain names the dice, and Roll then throws just those" {
  expect sentence(hinted(sour_dice()))
    == "Drain all three dice on “Water the fern”, to use up low faces before “Build a bookcase”."

  tab = hinted(uneven_dice())
  expect picks(tab) == ["Water the fern", "Cherry", "Plum"]
  expect sentence(tab)
    == "Drain Cherry and Plum on “Water the fern”, to use up low faces before "
      + "“Job interview” (Pear can't refill in time)."
  roll(tab)
  entry = saved_week(tab).diary[3]
  expect entry.errand == :fern and entry.throw.hand() == [:cherry, :plum] and sentence(tab) == ""
}

test "a hint to drain one die names both of those that can't refill in time" {
  tab = open_save(
    `{"week":1,"moves":[{"errand":"dentist","throw":{"cherry":6}},`
      + `{"errand":"toast","throw":{"cherry":5}}]}`
  )
  tab.click("Hint")
  expect picks(tab) == ["Lose at chess", "Cherry"]
  expect sentence(tab)
    == "Drain Cherry on “Lose at chess”, to use up low faces before "
      + "“Job interview” (Pear and Plum can't refill in time)."
}

test "with nothing to drain, a hint picks one die and the better pastime" {
  tab = hinted(week_after([(:dentist, 1, 1, 1), (:interview, 2, 2, 2), (:toast, 3, 3, 3)]))
  expect picks(tab) == ["Lose at chess", "Cherry"]
  expect tab.texts(css(".errand .title")) == ["Try the crossword", "Lose at chess"]
  expect tab.texts(css(".chance")) == ["33%", "67%"]
  expect sentence(tab)
    == "No die is worth draining for “Build a bookcase”, so spend the turn on "
      + "“Lose at chess” with Cherry, as no die averages lower."
}

test "with no deadline left, a hint says so and changes no pick, and after that H does nothing" {
  var week = week_after([(:dentist, 1, 2, 6), (:interview, 2, 1, 5)])
  idle(edit week, 25)
  tab = hinted(week)
  expect sentence(tab) == "No deadline is left, so roll whatever you like."
  expect picks(tab) == ["Cherry", "Pear", "Plum"]
  tab.click(css("#errand-chess"))
  tab.click(css("#die-cherry"))
  tab.click("Hint")
  expect picks(tab) == ["Lose at chess", "Pear", "Plum"] and sentence(tab) != ""

  roll(tab)
  before = tab.screen()
  tab.press("h")
  expect tab.screen() == before and tab.count(css("#hint")) == 0
}

test "the sentence goes for good when the pick changes, but not if it's only picked again" {
  tab = hinted(uneven_dice())
  tab.click(css("#errand-fern"))
  expect sentence(tab) != ""

  (away, back) = each(("#die-pear", "#die-pear"), ("#errand-chess", "#errand-fern"))
  tab.click(css(away))
  expect sentence(tab) == ""
  tab.click(css(back))
  expect sentence(tab) == "" and picks(tab) == ["Water the fern", "Cherry", "Plum"]
}

test "the sentence goes when the week is started again" {
  tab = hinted(uneven_dice())
  tab.click("Start again")
  tab.click("Tear it out")
  expect sentence(tab) == ""
}

test "the sentence goes when another tab plays the turn, or a frozen tab finds that it has" {
  first = hinted(uneven_dice())
  second = open_tab("/")
  second.click("Hint")
  expect sentence(first) != ""
  roll(second)
  expect sentence(first) == ""

  first.click("Hint")
  first.store(:local, storage_key, save_of(sour_dice()), is_heard: false)
  roll(first)
  expect sentence(first) == "" and saved_week(first) == sour_dice()
}

// Week 1 with no moves is also what the slot holds while it can't read the save.
test "the sentence goes when another tab replaces or removes a damaged save" {
  tab = open_tab("/")
  tab.store(:local, storage_key, damaged_save_of(sour_dice()))
  tab.click("Hint")
  expect sentence(tab) != ""
  tab.store(:local, storage_key, each(some(save_of(Week(1))), none))
  expect tab.count(css(".drawn")) == 0 and sentence(tab) == ""
  expect picks(tab) == ["Make toast", "Cherry", "Pear", "Plum"]
}

test "a hint does nothing while the dice tumble" {
  tab = open_tab("/")
  tab.click(css("#die-pear"))
  tab.click(css("#roll"))
  for _ in 0..2 {
    tab.press("h")
    expect tab.is_disabled("Hint") and sentence(tab) == ""
    expect picks(tab) == ["Make toast", "Cherry", "Plum"]
    wait(600ms)
  }

  expect sentence(tab) == "" and picks(tab) == ["Cherry", "Plum"] and tab.is_enabled("Hint")
}

// Each has to be wholly in the window, and below any notices.
fn shows_sentence_and_buttons(tab: BrowserTab, width: Int, height: Int) -> Bool {
  above = if tab.count(css(".notice")) > 0 { tab.bounding_boxes(css(".notice")) } else { [] }
  top = above.map(notice => notice.y + notice.height).last() else 0.0
  ["#hint-sentence", "#hint", "#roll"].all(target => {
    box = tab.bounding_box(css(target))
    box.height > 10.0 and box.y >= top and overhang(tab, css(target), width, height) <= 0.0
  })
}

// The windows are on both sides of each size at which the layout changes.
test "in any window, wherever it's scrolled to, the sentence comes into view with Hint and Roll" {
  set_time_limit(120s)
  var week = week_after([(:dentist, 1, 2, 6), (:interview, 2, 1, 5)])
  (turns, has_notices) = each((12, false), (25, false), (12, true))
  idle(edit week, turns)
  tab = open_week(week)
  if has_notices {
    tab.store(:local, storage_key, damaged_save_of(week))
    tab.visit("/?week=seven")
    expect tab.count(css(".notice")) == 2
  }

  for (width, height) in [
    (390, 800), (360, 640), (568, 320), (640, 543), (844, 390), (700, 544), (1024, 768),
    (1055, 400), (1056, 400), (1280, 500),
  ] {
    tab.resize(width, height)
    for distance in [-9000.0, 9000.0] {
      tab.scroll_by(css("html"), 0.0, distance)
      tab.press("h")
      expect shows_sentence_and_buttons(tab, width, height)
    }
  }
}

test "on a phone that's held sideways, Hint leaves its sentence, Hint and Roll in sight" {
  set_time_limit(120s)
  (width, height, is_touch) =
    each((844, 390, true), (667, 375, true), (800, 360, true), (932, 430, true), (640, 400, false))
  tab = open_phone("/", width: width, height: height, is_touch: is_touch)
  button = tab.bounding_box(css("#roll"))
  tab.scroll_by(css("html"), 0.0, button.y + (button.height - F64(height)) / 2.0)
  if is_touch { tab.tap("Hint") } else { tab.click("Hint") }
  expect shows_sentence_and_buttons(tab, width, height)
  if is_touch { tab.tap(css("#roll")) } else { tab.click(css("#roll")) }
  expect saved_week(tab).diary.map(entry => entry.errand) == [:dentist]
}
