import test_tabs { css, open_tab, wait }
import ./dice { Color }
import ./helpers { idle, tuesday_morning, week_at }
import ./page_helpers { faces_left, open_save, open_week, pick_sulk, roll, stored_game, sulk }

test "a week reads back as it was saved" {
  saved = SavedGame(week: tuesday_morning())
  expect read_save(json.encode(saved)) == saved
}

test "any week reads back as it was saved, however far it has got" (
  number: WeekNumber,
  best_cloud: CloudSize?,
  choices: [u16; 28],
) {
  var saved = SavedGame { week: Week(number), best_cloud }
  for choice in choices {
    errands = Errand.all.filter(errand => saved.week.offers(errand))
    throws = saved.week.dice.throws(Color.all[choice % 3..])
    saved.week.play(errands[choice % errands.size], throws[choice % throws.size])
    expect read_save(json.encode(saved)) == saved
  }
}

// People have saves like this one, so it has to go on loading.
test "a save from the first version of the game still loads" {
  text = `{"week":7,"moves":[{"errand":"interview","throw":{"cherry":6,"pear":5,"plum":4}},`
    + `{"errand":"fern","throw":{"pear":1}},{"errand":"sofa","throw":{"cherry":1,"plum":2}}],`
    + `"best_cloud":0}`
  saved = read_save(text) else panic("it doesn't load")
  expect saved.week.number == 7 and saved.best_cloud == 0
  expect saved.week.diary.map(entry => entry.cloud) == [82, 83, 81]
  expect json.encode(saved) == text
}

test "a save in which a face repeats isn't loaded" {
  text = `{"week":1,"moves":[{"errand":"toast","throw":{"pear":6}},{"errand":"chess","throw":{"pear":5}}]}`
  expect read_save(text) is not none
  expect read_save(text.replace("5", "6")) is none
}

fn loads(text: Str) -> Bool { read_save(text) is not none }

test loads {
  `{"week":1,"moves":[]}`                                       => true
  `{"week":0,"moves":[]}`                                       => false
  `{"week":-5,"moves":[]}`                                      => false
  `{"week":2,"moves":[],"best_cloud":0}`                        => true
  `{"week":2,"moves":[],"best_cloud":-1}`                       => false
  `{"week":2,"moves":[],"best_cloud":-4}`                       => false
  `{"week":1,"moves":[{"errand":"toast","throw":{"pear":6}}]}`  => true
  `{"week":1,"moves":[{"errand":"toast","throw":{"pear":7}}]}`  => false
  `{"week":1,"moves":[{"errand":"toast","throw":{}}]}`          => false
  `{"week":1,"moves":[{"errand":"speech","throw":{"pear":6}}]}` => false
  `{"week":1,"moves":[{"errand":"nap","throw":{"pear":6}}]}`    => false
  `{"week":2.0,"moves":[],"best_cloud":null}`                   => true
  `{"week":2,"moves":[],"best_clout":null}`                     => false
  `{"week":2,"moves":[],"moves":[]}`                            => false
}

test "a reload in mid-air doesn't take back a roll" with test_tabs {
  tab = open_tab("/")
  tab.click(css("#roll"))
  tab.reload()
  expect faces_left(tab, :cherry).size == 5
}

test "a damaged save with nothing else to keep starts its week afresh, with no driest week"
    with test_tabs {
  (damaged, number) = each(
    (`{"week":1,"moves":[{"err`, 1),
    (`{"week":-5,"moves":[]}`, 1),
    (`{"week":3,"moves":[],"best_cloud":-4}`, 3),
  )
  tab = open_save(damaged)
  roll(tab)
  expect faces_left(tab, :cherry).size == 5
  expect tab.texts(css(".so-far")) == ["in week {number}, the cloud has shrunk by 1%."]
  expect stored_game(tab).best_cloud is none
}

test "the week with the largest number has an ending, and leads back to week 1" with test_tabs {
  tab = open_week(week_at(Int.max_value(), 28))
  tab.click("Start week 1")
  tab.click("Tear it out")
  roll(tab)
  expect tab.texts(css(".so-far")) == ["in week 1, the cloud has shrunk by 1%."]
}

test "the game goes on when the browser has no room to save it" with test_tabs {
  tab = open_tab("/")
  tab.set_storage_full(true)
  for expected in [5, 4, 3, 2, 1, 6] {
    sulk(tab)
    expect faces_left(tab, :cherry).size == expected
  }
}

test "two tabs share one week, and an errand that one has done isn't left picked in the other"
    with test_tabs {
  first = open_tab("/")
  second = open_tab("/")
  for tab in [first, second] { tab.click(css("#errand-interview")) }
  roll(first)
  expect second.is_disabled("Pick an errand")
  second.click(css("#errand-toast"))
  roll(second)
  expect faces_left(first, :plum).size == 4
    and faces_left(first, :plum) == faces_left(second, :plum)
}

test "only a finished week leads to the next, and the smallest cloud is remembered" {
  var saved = SavedGame { week: tuesday_morning(), best_cloud: 40 }
  expect not saved.start_next_week(tuesday_morning())
  expect saved.week == tuesday_morning()

  idle(edit saved.week, 24)
  var worse = SavedGame { ..saved, best_cloud: 900 }
  expect worse.start_next_week(saved.week)
  expect worse.best_cloud == saved.week.cloud()
  expect saved.start_next_week(copy saved.week)
  expect saved == SavedGame { week: Week(2), best_cloud: 40 }
}

test "two tabs that roll for the same errand at once only play it once" with test_tabs {
  first = open_tab("/")
  second = open_tab("/")
  for tab in [first, second] { tab.click(css("#errand-interview")) }
  first.click(css("#roll"))
  second.press_in(css("#roll"), "enter")
  wait(2s)
  for tab in [first, second] {
    expect tab.texts(css(".diary .caption b")) == ["Job interview."]
  }
}

test "a roll that was chosen from an outdated week isn't played" {
  var saved = SavedGame()
  expect saved.play(Week(1), :toast, Throw { pear: 6 })
  expect not saved.play(Week(1), :interview, Throw { pear: 1 })
  expect saved.week.turn() == 1
}

test "a tab with an errand picked shows the ending when another tab finishes the week"
    with test_tabs {
  first = open_week(week_at(1, 27))
  second = open_tab("/")
  for tab in [first, second] { pick_sulk(tab) }
  roll(first)
  expect second.is_visible("Start week 2") and second.texts(css(".when")) == ["Sunday evening"]
}
