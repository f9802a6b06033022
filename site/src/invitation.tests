import test_tabs { BrowserTab, css, open_tab, wait }
import ./helpers { week_at }
import ./page_helpers {
  cut_off_save, notices, open_save, open_week, panels, put_aside, roll, save_week, saved_text,
  saved_week, stored_game,
}
import ./saved_game { SavedGame }
import ./week { CloudSize, Week }

with test_tabs

fn this_turn(tab: BrowserTab) -> List<Text> { tab.texts(css(".this-turn")) }
fn is_asking(tab: BrowserTab) -> Bool { tab.count(css("dialog")) == 1 }

fn play_trifles(tab: BrowserTab, turns: Int) {
  for _ in 0..turns {
    tab.click(css(".errand:nth-last-child(2)"))
    roll(tab)
  }
}

fn copied_link(tab: BrowserTab) -> Text {
  tab.click("Copy my week")
  (tab.copied() else "").lines()[9].strip_prefix("Play this week: https://page.test") else ""
}

test "a newcomer who follows a postcard's link lands in its week, which is saved as it's played" {
  tab = open_tab(copied_link(open_week(week_at(7, 28), best_cloud: 40)), browser: "friend")
  expect this_turn(tab) == ["Week 7, Monday morning"] and not is_asking(tab)
  expect tab.texts(css(".die .tag")) == ["Full", "Full", "Full"]
  expect tab.texts(css(".meter")) == ["Cloud: 100%"]
  expect tab.texts(css("#roll")) == ["Roll: Water the fern"]
  expect tab.texts(css("#errand-dentist .tag")) == ["5 turns left"]
  expect tab.texts(css("#errand-interview .tag")) == ["8 turns left"]

  roll(tab)
  saved = stored_game(tab)
  expect saved.week.number == 7 and saved.week.diary.map(entry => entry.errand) == [:fern]
  expect saved.best_cloud is none
}

test "a week with no turn played gives way at once, and the smallest cloud is kept" {
  set_time_limit(120s)
  tab = open_week(Week(3), best_cloud: 40)
  tab.visit("/?week=7")
  expect this_turn(tab) == ["Week 7, Monday morning"] and not is_asking(tab)
  expect not tab.is_focused(css("#roll"))
  play_trifles(tab, 28)
  expect tab.has_text(css(".outcome"), "Your driest week ended at 40%.")
  expect tab.is_visible("Start week 8")
}

test "leading zeros are allowed, and the first week counts" {
  expect this_turn(open_tab(each("/?week=007", "/?week=7&week=9"))) == ["Week 7, Monday morning"]
}

test "what a chat app adds to a link is ignored, and isn't passed on" {
  set_time_limit(120s)
  tab = open_tab("/?from=chat&week=7#diary")
  expect this_turn(tab) == ["Week 7, Monday morning"] and tab.address() == "/#diary"
  play_trifles(tab, 28)
  expect copied_link(tab) == "/?week=7"
}

test "a link can name the largest week that a save can hold, which leads to week 1" {
  set_time_limit(120s)
  tab = open_tab("/?week=9223372036854775807")
  expect this_turn(tab) == ["Week 9223372036854775807, Monday morning"]
  play_trifles(tab, 28)
  expect copied_link(tab) == "/?week=9223372036854775807" and tab.is_visible("Start week 1")
}

test "a link can't set a cloud, and its week then counts toward the smallest" {
  set_time_limit(120s)
  tab = open_tab("/?week=7&cloud=0&best_cloud=0")
  expect this_turn(tab) == ["Week 7, Monday morning"]
    and stored_game(tab) == SavedGame(week: Week(7))
  expect tab.texts(css(".meter")) == ["Cloud: 100%"]
  play_trifles(tab, 28)
  expect this_turn(tab) == ["Week 7 is over"] and not tab.has_text(css(".outcome"), "driest")

  cloud = saved_week(tab).cloud()
  tab.click("Start week 8")
  tab.click("Tear it out")
  expect stored_game(tab) == SavedGame(week: Week(8), best_cloud: cloud)
}

test "a reload doesn't follow the link again, in its week or in the next" {
  tab = open_tab("/?week=7")
  tab.click(css("#roll"))
  tab.reload()
  expect this_turn(tab) == ["Week 7, Monday lunchtime"] and not is_asking(tab)
  save_week(tab, Week(8))
  tab.reload()
  expect this_turn(tab) == ["Week 8, Monday morning"]
}

test "a link's week goes on when the browser has no room to save it" {
  tab = open_tab("/")
  tab.set_storage_full(true)
  tab.visit("/?week=7")
  roll(tab)
  expect this_turn(tab) == ["Week 7, Monday lunchtime"]
}

test "a link asks before it tears out any diary, and a no changes nothing" {
  set_time_limit(120s)
  (number, turn, turns) = each((3, 1, "1 turn"), (7, 9, "9 turns"), (7, 28, "28 turns"))
  before = SavedGame(week: week_at(number, turn), best_cloud: 40)
  tab = open_week(before.week, best_cloud: 40)
  tab.visit("/?week=7")

  // Until it's answered, the question outlasts a reload.
  for _ in 0..2 {
    tab.reload()
    tab.press("r")
    wait(10m)
    expect is_asking(tab) and tab.is_visible("Play week 7?") and tab.is_focused("Keep my week")
    expect tab.is_visible(
      "Your diary of week {number} has {turns} in it, and is torn out to make room."
    )
    expect stored_game(tab) == before and panels(tab) == turn
  }

  if each(true, false) { tab.click("Keep my week") } else { tab.press("escape") }
  tab.reload()
  expect stored_game(tab) == before and not is_asking(tab)
}

test "after a yes the link's week starts, and only a finished week counts toward the smallest cloud" {
  set_time_limit(120s)
  finished = week_at(3, 28).cloud()
  (number, turn, best_before, best_after) = each<(Int, Int, CloudSize?, Int?)>(
    (3, 27, none, none),
    (3, 27, some(900), some(900)),
    (7, 9, some(40), some(40)),
    (3, 28, some(40), some(40)),
    (3, 28, some(900), some(finished)),
    (3, 28, none, some(finished)),
  )
  tab = open_week(week_at(number, turn), best_cloud: best_before)
  tab.visit("/?week=7")
  tab.click("Tear it out")
  expect stored_game(tab) == SavedGame(week: Week(7), best_cloud: best_after)
  expect tab.texts(css("#roll")) == ["Roll: Water the fern"] and tab.is_focused(css("#roll"))
  roll(tab)
  tab.reload()
  expect this_turn(tab) == ["Week 7, Monday lunchtime"] and not is_asking(tab)
}

test "a yes doesn't tear out a turn that another tab played while the link was asking" {
  playing = open_week(week_at(3, 9))
  asking = open_tab("/?week=7")
  play_trifles(playing, 1)
  asking.click("Tear it out")
  expect saved_week(asking).number == 3 and saved_week(asking).turn() == 10
  expect asking.is_visible("Another tab has moved the week on, so its diary has been kept.")
}

test "a tab that's already open follows into the link's week, and forgets its pick" {
  first = open_tab("/")
  first.click(css("#errand-toast"))
  second = open_tab("/?week=7")
  expect first.texts(css("#roll")) == ["Roll: Water the fern"]
  roll(first)
  expect this_turn(second) == ["Week 7, Monday lunchtime"]
}

test "a link doesn't save over a damaged save until the player has been told" {
  (text, detail, accept, best_cloud) = each<(Text, Text, Text, CloudSize?)>(
    (cut_off_save, "You're in week 1, and no turn was kept.", "Play it", none),
    (
      `{"week":7,"moves":[{"errand":"fern","throw":{"cherry":2}},null],"best_cloud":12}`,
      "Your diary of week 7 has 1 turn in it, and is torn out to make room.",
      "Tear it out",
      some(12),
    ),
  )
  tab = open_save(text)
  tab.visit("/?week=7")
  expect tab.is_visible("Your save was damaged. {detail}")
  tab.click("Keep my week")
  expect saved_text(tab) == text and tab.count(css("#damage-notice")) == 1

  tab.visit("/?week=7")
  tab.click(accept)
  expect stored_game(tab) == SavedGame(week: Week(7), best_cloud: best_cloud)
  expect put_aside(tab) == text and tab.count(css("#damage-notice")) == 0
}

const broken_link = "That link is broken."

test "a broken link opens week 1, and says so until the dice are rolled" {
  tab = open_tab("/?week=" + each("0", "-3", "7.5", "seven", "", "9223372036854775808"))
  wait(10m)
  expect this_turn(tab) == ["Week 1, Monday morning"] and notices(tab) == [broken_link]
  expect saved_text(tab) is none
  roll(tab)
  expect this_turn(tab) == ["Week 1, Monday lunchtime"] and notices(tab) == []
  tab.reload()
  expect notices(tab) == []
}

test "an address with no week is left alone, and nothing is said" {
  tab = open_tab("/?from=chat")
  expect this_turn(tab) == ["Week 1, Monday morning"] and notices(tab) == []
  expect tab.address() == "/?from=chat" and saved_text(tab) is none
}

test "a broken link leaves the saved week as it was, and its notice can be dismissed" {
  week = week_at(3, each(0, 9, 28))
  tab = open_week(week, best_cloud: 40)
  tab.visit("/?week=seven")
  expect notices(tab) == [broken_link] and not is_asking(tab)
  tab.click("Dismiss")
  expect notices(tab) == [] and stored_game(tab) == SavedGame(week: week, best_cloud: 40)
}
