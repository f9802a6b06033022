import test_tabs { BrowserTab, css, open_tab, wait }
import ./errands { Errand }
import ./helpers { week_after, week_at }
import ./page_helpers {
  damaged_save_of, faces_left, notices, open_save, open_week, panels, pick_sulk, put_aside, roll,
  save_of, saved_text, saved_week, stored_game, sulk,
}

with test_tabs

// One tab

test "a reload in mid-air doesn't take back a roll" {
  tab = open_tab("/")
  tab.click(css("#roll"))
  tab.reload()
  expect faces_left(tab, :cherry).size == 5
}

test "the game goes on when the browser has no room to save it" {
  tab = open_tab("/")
  tab.set_storage_full(true)
  for expected in [5, 4, 3, 2, 1, 6] {
    sulk(tab)
    expect faces_left(tab, :cherry).size == expected
  }
}

// Two tabs

test "two tabs share one week, and an errand that one has done isn't left picked in the other" {
  first = open_tab("/")
  second = open_tab("/")
  for tab in [first, second] { tab.click(css("#errand-interview")) }
  roll(first)
  expect second.is_disabled("Pick an errand")
  second.click(css("#errand-toast"))
  roll(second)
  expect faces_left(first, :plum).size == 4
    and faces_left(first, :plum) == faces_left(second, :plum)
}

test "two tabs that roll for the same errand at once only play it once" {
  first = open_tab("/")
  second = open_tab("/")
  for tab in [first, second] { tab.click(css("#errand-interview")) }
  first.click(css("#roll"))
  second.press_in(css("#roll"), "enter")
  wait(2s)
  for tab in [first, second] {
    expect tab.texts(css(".diary .caption b")) == ["Job interview."]
  }
}

test "a tab with an errand picked shows the ending when another tab finishes the week" {
  first = open_week(week_at(1, 27))
  second = open_tab("/")
  for tab in [first, second] { pick_sulk(tab) }
  roll(first)
  expect second.is_visible("Start week 2") and second.texts(css(".when")) == ["Sunday evening"]
}

// Each way in which the page changes the save.
type Action = roll | restart | next_week | link

// Opens week 2, and takes every step of the change but the last. Returns the control that's left.
fn Action.begin(self) -> (BrowserTab, Text) {
  tab = open_week(week_at(2, if self == :next_week { 28 } else { 9 }))
  match self {
    :roll => {
      pick_sulk(tab)
      (tab, css("#roll"))
    }
    :restart => {
      tab.click("Start again")
      (tab, "Tear it out")
    }
    :next_week => {
      tab.click("Start week 3")
      (tab, "Tear it out")
    }
    :link => {
      tab.visit("/?week=7")
      (tab, "Tear it out")
    }
  }
}

// A tab that's frozen doesn't hear of other tabs' saves.
test "no control changes a week that the player wasn't looking at" {
  set_time_limit(120s)
  (tab, control) = each(Action.all).begin()
  (number, turn) = each((2, 3), (2, 10), (3, 0), (3, 9), (3, 28), (1, 28))
  elsewhere = save_of(week_at(number, turn), best_cloud: 40)
  tab.store(:local, storage_key, elsewhere, is_heard: false)
  tab.click(control)
  wait(2s)
  expect saved_text(tab) == elsewhere
  expect panels(tab) == turn
}

test "each control changes the week that the player was looking at" {
  (change, number, turn) =
    each((Action.roll, 2, 10), (:restart, 2, 0), (:next_week, 3, 0), (:link, 7, 0))
  (tab, control) = change.begin()
  tab.click(control)
  wait(2s)
  expect saved_week(tab).number == number and saved_week(tab).turn() == turn
}

// Damaged saves

const three_moves = `{"errand":"fern","throw":{"cherry":2}},{"errand":"tea","throw":{"cherry":5}},`
  + `{"errand":"jar","throw":{"cherry":1}}`

const repeated_face = `{"errand":"socks","throw":{"cherry":2}}`
const dentist = `{"errand":"dentist","throw":{"pear":6}}`

const three_kept = "Your save was damaged. This is week 7, and 3 turns were kept."

fn save_with(week: Int = 7, moves: Str = three_moves, best_cloud: Int = 12) -> Text {
  "\{\"week\":{week},\"moves\":[{moves}],\"best_cloud\":{best_cloud}}"
}

const damaged = save_with(moves: "{three_moves},{repeated_face},{dentist}")

test "a first visit and a good save get no notice" {
  expect notices(open_tab("/")) == []
  tab = open_save(save_with())
  expect notices(tab) == [] and panels(tab) == 3
  sulk(tab)
  expect stored_game(tab).best_cloud == 12 and put_aside(tab) is none
}

test "a save with a bad fourth move keeps three, and says so until the game next saves" {
  fourth = each(
    copy repeated_face,
    `{"errand":"socks","throw":{"cherry":7}}`,
    `{"errand":"juggling","throw":{"cherry":3}}`,
  )
  text = save_with(moves: "{three_moves},{fourth},{dentist}")
  tab = open_save(text)
  expect notices(tab) == [three_kept] and panels(tab) == 3
  expect tab.texts(css(".blank")) == ["evening"] and tab.texts(css(".meter")) == ["Cloud: 101%"]
  expect faces_left(tab, :cherry) == [3, 4, 6] and faces_left(tab, :pear).size == 6

  wait(10m)
  tab.click(css("#errand-socks"))
  expect notices(tab) == [three_kept] and tab.texts(css(".when")) == ["Monday evening"]
  roll(tab)
  expect notices(tab) == [] and panels(tab) == 4
  tab.reload()
  expect notices(tab) == [] and panels(tab) == 4
  expect saved_week(tab).number == 7
    and stored_game(tab).best_cloud == 12
    and put_aside(tab) == text
}

test "a negative smallest cloud is forgotten, and the turns are kept" {
  tab = open_save(save_with(best_cloud: -4))
  expect notices(tab) == [three_kept] and panels(tab) == 3
  sulk(tab)
  expect saved_week(tab).turn() == 4 and stored_game(tab).best_cloud is none
}

test "week 0 keeps only its smallest cloud, and text that can't be read keeps nothing" {
  (text, best_cloud) = each((save_with(week: 0), some(12)), (`{"week":7,"mov`, none), ("", none))
  tab = open_save(text)
  expect notices(tab) == ["Your save was damaged. This is week 1, and no turn was kept."]
  expect panels(tab) == 0
  roll(tab)
  tab.reload()
  expect notices(tab) == [] and panels(tab) == 1 and put_aside(tab) == text
  expect saved_week(tab).number == 1 and stored_game(tab).best_cloud == best_cloud
}

test "a damaged save with nothing else to keep starts its week afresh, with no driest week" {
  (text, number) = each(
    (`{"week":1,"moves":[{"err`, 1),
    (`{"week":-5,"moves":[]}`, 1),
    (`{"week":3,"moves":[],"best_cloud":-4}`, 3),
  )
  tab = open_save(text)
  roll(tab)
  expect faces_left(tab, :cherry).size == 5
  expect tab.texts(css(".so-far")) == ["in week {number}, the cloud has shrunk by 1%."]
  expect stored_game(tab).best_cloud is none
}

test "a second damaged text is put aside too, and doesn't replace the first" {
  (first, second) = (`{"week":3,"mov`, `{"week":4,"mov`)
  tab = open_save(first)
  roll(tab)
  tab.store(:local, storage_key, second)
  tab.reload()
  roll(tab)
  expect tab.stored(:local, "use-up-the-bad-luck.unread") == first
  expect tab.stored(:local, "use-up-the-bad-luck.unread.2") == second
}

const won_dentist = `{"errand":"dentist","throw":{"cherry":1,"pear":2,"plum":6}}`

test "a move with a misspelled die isn't kept, and the page says so" {
  text = save_with(week: 1, moves: won_dentist.replace("plum", "plun"))
  tab = open_save(text)
  expect notices(tab) == ["Your save was damaged. This is week 1, and no turn was kept."]
  expect tab.texts(css(".die .tag")) == ["Full", "Full", "Full"]
  expect tab.texts(css(".meter")) == ["Cloud: 100%"]
  roll(tab)
  expect saved_week(tab).diary.map(entry => entry.errand) == [:toast]
  expect stored_game(tab).best_cloud == 12 and put_aside(tab) == text
}

test "a misspelled smallest cloud is forgotten, and the page says so" {
  text = save_with(week: 1, moves: won_dentist).replace("best_cloud", "best_clout")
  tab = open_save(text)
  expect notices(tab) == ["Your save was damaged. This is week 1, and 1 turn was kept."]
  expect tab.texts(css("[data-status='went well']")) == ["Dentist"]
  expect tab.texts(css(".meter")) == ["Cloud: 94%"]
  sulk(tab)
  expect saved_week(tab).turn() == 2
    and stored_game(tab).best_cloud is none
    and put_aside(tab) == text
}

test "a move with a name too many isn't kept, though it's good without it" {
  toast = `{"errand":"toast","throw":{"cherry":2},"note":"x"}`
  text = save_with(week: 1, moves: "{won_dentist},{toast}")
  tab = open_save(text)
  expect notices(tab) == ["Your save was damaged. This is week 1, and 1 turn was kept."]
  expect panels(tab) == 1 and tab.texts(css(".meter")) == ["Cloud: 94%"]

  mended = open_save(text.replace(`,"note":"x"`, ""))
  expect notices(mended) == [] and panels(mended) == 2
}

// Each letter in a save is part of a name, and each brace that opens has room for one more.
fn damaged_at(text: Str, at: Int) -> Text? {
  match text[at] {
    'a'..='z' => text[..at] + text[at..at + 1].upper_ascii() + text[at + 1..]
    '{' => text[..at + 1] + `"note":null,` + text[at + 1..]
    else => none
  }
}

test "wherever a save has a name that the game doesn't know, the page says so and rescues the rest" {
  set_time_limit(120s)
  moves: List<(Errand, Int, Int, Int)> = [(:dentist, 1, 2, 6), (:toast, 2, 0, 5), (:chess, 0, 3, 0)]
  text = save_of(week_after(moves), best_cloud: 12)
  tab = open_save(text)
  expect notices(tab) == [] and panels(tab) == 3

  for at in 0..text.size {
    spoiled = damaged_at(text, at) else continue
    before = text[..at]
    is_past_moves = before.contains("]")

    // Each move ends with two braces. A name that's added at the very start spoils no move.
    turns = if at == 0 { 3 } else { before.split_text("}}").list().size - 1 }
    tab.store(:local, storage_key, spoiled)
    expect notices(tab).size == 1 and tab.has_text(css("#damage-notice"), "Your save was damaged.")
    expect panels(tab) == turns
    sulk(tab)
    expect saved_week(tab).diary[..turns] == week_after(moves[..turns]).diary
    expect stored_game(tab).best_cloud == if is_past_moves { none } else { some(12) }
    expect saved_week(tab).turn() == turns + 1 and put_aside(tab) == spoiled

    // Otherwise the next text would be put aside under another key, so as not to replace this one.
    tab.store(:local, "{storage_key}.unread", none)
  }
}

// Week 1, started again, is just what the slot holds when it can't read a save.
test "a rescued week can be started again, or lead to the next" {
  (turns, kept, control, number) =
    each((1, "1 turn was", "Start again", 1), (28, "28 turns were", "Start week 2", 2))
  text = damaged_save_of(week_at(1, turns))
  tab = open_save(text)
  expect notices(tab) == ["Your save was damaged. This is week 1, and {kept} kept."]
  tab.click(control)
  tab.click("Tear it out")
  expect notices(tab) == []
  tab.reload()
  expect notices(tab) == [] and saved_week(tab) == Week(number) and put_aside(tab) == text
}

test "a rescued week goes on when the browser has no room, and is saved once it has" {
  (text, turns) = each((copy damaged, 3), (`{"week":7,"mov`, 0))
  tab = open_save(text)
  tab.set_storage_full(true)
  for _ in 0..2 { sulk(tab) }
  expect panels(tab) == turns + 2 and saved_text(tab) == text
  tab.set_storage_full(false)
  sulk(tab)
  expect saved_week(tab).turn() == turns + 3 and put_aside(tab) == text
}

test "two tabs that roll for one errand of a rescued week play it once, and both lose the notice" {
  first = open_save(damaged)
  second = open_tab("/")
  for tab in [first, second] {
    expect notices(tab) == [three_kept]
    tab.click(css("#errand-socks"))
  }

  first.click(css("#roll"))
  second.press_in(css("#roll"), "enter")
  wait(2s)
  for tab in [first, second] { expect notices(tab) == [] and panels(tab) == 4 }
}

test "a save that's damaged while the page is open is rescued too, each time" {
  tab = open_tab("/")
  tab.click(css("#errand-interview"))
  for _ in 0..2 {
    tab.store(:local, storage_key, damaged)
    expect notices(tab) == [three_kept] and panels(tab) == 3 and tab.is_disabled("Pick an errand")
    tab.click("Dismiss")
    sulk(tab)
    expect saved_week(tab).turn() == 4
  }
}

test "a frozen tab doesn't save over damage until it has shown the notice" {
  tab = open_save(each(save_with(), save_with(week: 2, moves: "")))
  tab.store(:local, storage_key, damaged, is_heard: false)
  sulk(tab)
  expect notices(tab) == [three_kept] and saved_text(tab) == damaged
  sulk(tab)
  expect saved_week(tab).number == 7 and saved_week(tab).turn() == 4
}

test "a frozen tab doesn't put its rescued week over a newer save" {
  tab = open_save(damaged)
  newer = save_with(week: 8, moves: "")
  tab.store(:local, storage_key, newer, is_heard: false)
  sulk(tab)
  expect saved_text(tab) == newer and notices(tab) == [] and panels(tab) == 0
}
