import ./dice { Color }
import ./helpers { idle, tuesday_morning }

test "a week reads back as it was saved" {
  saved = SavedGame(week: tuesday_morning())
  expect read_save(json.encode(saved)) == saved
}

test "any week reads back as it was saved, however far it has got" (
  number: WeekNumber,
  best_cloud: CloudSize?,
  choices: [u16; 28],
) {
  var saved = SavedGame { week: Week(number), best_cloud }
  for choice in choices {
    errands = Errand.all.filter(errand => saved.week.offers(errand))
    throws = saved.week.dice.throws(Color.all[choice % 3..])
    saved.week.play(errands[choice % errands.size], throws[choice % throws.size])
    expect read_save(json.encode(saved)) == saved
  }
}

// People have saves like this one, so it has to go on loading.
test "a save from the first version of the game still loads" {
  text = `{"week":7,"moves":[{"errand":"interview","throw":{"cherry":6,"pear":5,"plum":4}},`
    + `{"errand":"fern","throw":{"pear":1}},{"errand":"sofa","throw":{"cherry":1,"plum":2}}],`
    + `"best_cloud":0}`
  saved = read_save(text) else panic("it doesn't load")
  expect saved.week.number == 7 and saved.best_cloud == 0
  expect saved.week.diary.map(entry => entry.cloud) == [82, 83, 81]
  expect json.encode(saved) == text
}

test "a save in which a face repeats isn't loaded" {
  text = `{"week":1,"moves":[{"errand":"toast","throw":{"pear":6}},{"errand":"chess","throw":{"pear":5}}]}`
  expect read_save(text) is not none
  expect read_save(text.replace("5", "6")) is none
}

fn loads(text: Str) -> Bool { read_save(text) is not none }

test loads {
  `{"week":1,"moves":[]}`                                       => true
  `{"week":0,"moves":[]}`                                       => false
  `{"week":-5,"moves":[]}`                                      => false
  `{"week":2,"moves":[],"best_cloud":0}`                        => true
  `{"week":2,"moves":[],"best_cloud":-1}`                       => false
  `{"week":2,"moves":[],"best_cloud":-4}`                       => false
  `{"week":1,"moves":[{"errand":"toast","throw":{"pear":6}}]}`  => true
  `{"week":1,"moves":[{"errand":"toast","throw":{"pear":7}}]}`  => false
  `{"week":1,"moves":[{"errand":"toast","throw":{}}]}`          => false
  `{"week":1,"moves":[{"errand":"speech","throw":{"pear":6}}]}` => false
  `{"week":1,"moves":[{"errand":"nap","throw":{"pear":6}}]}`    => false
  `{"week":2.0,"moves":[],"best_cloud":null}`                   => true
  `{"week":2,"moves":[],"best_clout":null}`                     => false
  `{"week":2,"moves":[],"moves":[]}`                            => false
}

test "only a finished week leads to the next, and the smallest cloud is remembered" {
  var saved = SavedGame { week: tuesday_morning(), best_cloud: 40 }
  expect not saved.start_next_week(tuesday_morning())
  expect saved.week == tuesday_morning()

  idle(edit saved.week, 24)
  var worse = SavedGame { ..saved, best_cloud: 900 }
  expect worse.start_next_week(saved.week)
  expect worse.best_cloud == saved.week.cloud()
  expect saved.start_next_week(copy saved.week)
  expect saved == SavedGame { week: Week(2), best_cloud: 40 }
}

test "a roll that was chosen from an outdated week isn't played" {
  var saved = SavedGame()
  expect saved.play(Week(1), :toast, Throw { pear: 6 })
  expect not saved.play(Week(1), :interview, Throw { pear: 1 })
  expect saved.week.turn() == 1
}
