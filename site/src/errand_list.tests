import test_tabs { BrowserTab, css, open_tab, role, wait }
import ./helpers {
  drained_dice, fives_and_sixes, hopeless_interview, sour_dice, sure_interview, tuesday_morning,
  uneven_dice, week_after,
}
import ./page_helpers { faces_left, open_phone, open_week, overhang }

with test_tabs

const ready = "Ready: draining won't help"

// An errand's chance with the dice in the hand, and what it says about draining.
fn outlook(tab: BrowserTab, errand: Str) -> List<Text> {
  tab.texts(css("#errand-{errand} .chance")) + tab.texts(css("#errand-{errand} .outlook"))
}

test "Monday starts with toast, and the chances are those of ordinary dice" {
  tab = open_tab("/")
  expect tab.texts(css(".errand .title"))
    == ["See the dentist", "Job interview", "Make toast", "Lose at chess"]

  // Of 216 throws, 181 reach 8, 56 reach 13, all reach 3, and 10 stay under 6.
  expect tab.texts(css(".chance")) == ["84%", "26%", "100%", "5%"]
  expect tab.texts(css(".errand .tag")) == ["5 turns left", "7 turns left"]
  expect tab.texts(css("#errand-interview .terms"))
    == ["Roll 13 or more. Cloud −18, or +10 if it flops."]
  expect tab.texts(css("#roll")) == ["Roll: Make toast"]
}

test "the chances follow the dice in the hand" {
  tab = open_tab("/")
  tab.click(css("#die-pear"))
  expect tab.texts(css(".chance")) == ["42%", "0%", "97%", "28%"]
  expect tab.texts(css(".all-three")) == ["all 3: 84%", "all 3: 26%"]
  expect tab.texts(css(".forecast")) == ["97%: 3 or more in 35 of 36 throws"]
}

test "every chance is counted from just the faces that are drawn" {
  tab = open_week(tuesday_morning())
  tab.click(css("#die-plum"))
  expect faces_left(tab, :cherry) == [5, 6] and faces_left(tab, :pear) == [1, 2, 6]
  expect tab.texts(css(".die .tag")) == ["Sweet", "Sour", "Full"]
  expect tab.texts(css(".refill")) == ["Refills in 2 rolls", "Refills in 3 rolls"]

  // The totals are 6, 7, 7, 8, 11 and 12. The goals are 8, 13, 10, 12 and 3 or more, and 6 or less.
  expect tab.texts(css(".chance")) == ["50%", "0%", "33%", "17%", "100%", "17%"]

  // Plum then takes those totals to 13 in 0, 1, 1, 2, 5 and 6 ways, which is 15 of 36.
  expect tab.texts(css("#errand-interview .all-three")) == ["all 3: 42%"]
}

test "an appointment's turns left have its deadline as a tooltip" {
  tab = open_tab("/")
  tab.hover(css("#errand-interview .tag", text: "7 turns left"))
  wait(1s)
  expect tab.texts(role(:tooltip)) == ["Due Tuesday afternoon"]
}

test "an appointment says whether draining would help, whichever dice are picked" {
  tab = open_tab("/")
  expect outlook(tab, "dentist") == ["84%", ready]
  expect outlook(tab, "interview") == ["26%", "56% if you drain first"]
  for die in ["#die-cherry", "#die-plum", "#die-pear"] {
    tab.click(css(die))
    expect tab.texts(css(".outlook")) == [ready, "56% if you drain first"]
  }
}

test "a drained chance counts on just the dice that can refill in time, and as often as they can" {
  expect outlook(open_week(uneven_dice()), "interview") == ["16%", "42% if you drain first"]

  tab = open_week(sour_dice())
  expect outlook(tab, "bookcase") == ["0%", "63% if you drain first"]
  expect outlook(tab, "speech") == ["0%", "69% if you drain first"]
}

test "with no low face left, every open appointment is ready" {
  tab = open_week(drained_dice())
  expect outlook(tab, "dentist") == ["100%", ready] and outlook(tab, "interview") == ["96%", ready]

  later = open_week(fives_and_sixes())
  for errand in ["dentist", "interview", "bookcase", "speech"] {
    expect outlook(later, errand) == ["100%", ready]
  }
}

test "a drained chance that's worse isn't shown, and a hopeless errand isn't ready" {
  expect outlook(open_week(sure_interview()), "interview") == ["100%", ready]
  expect outlook(open_week(hopeless_interview()), "interview") == ["0%", "Draining won't help"]
}

// It's 144 of 216 now, and 145 of 216 drained.
test "draining doesn't help if both chances round to the same percent" {
  tab = open_week(week_after([(:toast, 1, 1, 2), (:crossword, 2, 2, 3), (:fern, 5, 3, 0)]))
  expect outlook(tab, "interview") == ["67%", ready]
}

test "an errand that Tab reaches isn't hidden behind the dice" {
  tab = open_week(tuesday_morning())
  tab.resize(1024, 768)
  tab.press_in(css("#errand-speech"), "tab")
  expect tab.is_focused(css("#errand-fern"))
  expect not tab.bounding_box(css("#errand-fern")).overlaps(tab.bounding_box(css(".throwing")))
}

// Whether all of the target is in the window and clear of the dice, to within a pixel.
fn is_in_sight(tab: BrowserTab, target: Str, width: Int, height: Int) -> Bool {
  overhang(tab, target, width, height) < 1.0
    and not tab.bounding_box(target).overlaps(tab.bounding_box(css(".throwing")))
}

test "on a phone, a first visit shows a whole errand, the dice, Hint and Roll without scrolling" {
  set_time_limit(120s)
  (address, number, has_room) = each(
    ("/", 1, true),
    ("/?week=seven", 1, true),
    ("/?week=7", 7, true),
    ("/?week={Int.max_value()}", Int.max_value(), true),
    ("/?week=8", 8, false),
    ("/?week={Int.max_value()}", Int.max_value(), false),
  )
  tab = open_phone(address, is_touch: each(true, false), is_storage_full: not has_room)
  expect tab.texts(css(".this-turn")) == ["Week {number}, Monday morning"]
  expect tab.bounding_box(css("h1")).y >= 0.0 and not tab.overflows_horizontally(css("html"))
  for target in [".this-turn", ".errand:first-of-type"] {
    expect is_in_sight(tab, css(target), 390, 800)
  }

  for target in ["#die-cherry", "#die-pear", "#die-plum", "#hint", "#roll"] {
    expect overhang(tab, css(target), 390, 800) < 0.0
  }
}

test "on a phone, the errand that a hint picks isn't hidden behind its sentence" {
  (width, height) = each((390, 800), (360, 640))
  tab = open_week(uneven_dice())
  tab.resize(width, height)
  tab.click("Hint")
  expect is_in_sight(tab, css("#errand-fern"), width, height)
}

// The dentist is due, so picking another errand adds a caution, which makes the dice's bar taller.
test "whichever key reaches an errand, in any window, it can be seen with its chance" {
  set_time_limit(120s)
  (width, height) = each((360, 640), (700, 560), (1024, 768), (844, 390), (1280, 500))
  key = each("tab", "e")
  tab = open_week(tuesday_morning())
  tab.resize(width, height)
  tab.focus(css(".bar:last-child"))
  for errand in ["dentist", "interview", "bookcase", "speech", "fern", "ducks"] {
    tab.press(key)
    state = if key == "tab" { ":focus" } else { "[aria-pressed=true]" }
    expect is_in_sight(tab, css("#errand-{errand}{state}"), width, height)
  }
}
