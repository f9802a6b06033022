import ./dice { Color }
import ./errands { Errand }
import ./helpers { week_at }
import ./saved_game { read_save }

// The week's number, its turns and the smallest cloud. FERN and TEA are week 7's first two trifles.
fn kept(text: Str) -> (Int, Int, Int?) {
  saved = rescue(
    text
      .replace("FERN", `{"errand":"fern","throw":{"cherry":2}}`)
      .replace("TEA", `{"errand":"tea","throw":{"cherry":5}}`)
  )
  (saved.week.number, saved.week.turn(), saved.best_cloud)
}

test kept {
  `{"week":7,"moves":[FERN,TEA],"best_cloud":-4}` => (7, 2, none)
  `{"week":7,"moves":[FERN,TEA],"best_cloud":1.5}` => (7, 2, none)
  `{"week":7,"moves":[FERN,TEA],"best_cloud":"12"}` => (7, 2, none)
  `{"week":7,"moves":[FERN,TEA],"best_cloud":1e999}` => (7, 2, none)
  `{"week":7.0,"moves":[FERN,TEA],"best_cloud":12.0}` => (7, 2, 12)
  `{"week":0,"moves":[FERN,TEA],"best_cloud":0}` => (1, 0, 0)
  `{"week":7.5,"moves":[FERN],"best_cloud":12}` => (1, 0, 12)
  `{"week":"7","moves":[FERN],"best_cloud":12}` => (1, 0, 12)
  `{"moves":[{"errand":"toast","throw":{"pear":6}}]}` => (1, 0, none)
  `{"week":9223372036854775807}`            => (Int.max_value(), 0, none)
  `{"week":9223372036854775808,"best_cloud":12}` => (1, 0, 12)
  `{"week":7,"best_cloud":12}`              => (7, 0, 12)
  `{"week":7,"moves":FERN,"best_cloud":12}` => (7, 0, 12)
  `{"week":7,"moves":[TEA,FERN]}`           => (7, 0, none)
  `{"week":7,"moves":[FERN,null,TEA]}`      => (7, 1, none)
  `{"week":7,"moves":[FERN,TEA],"best_clout":12}` => (7, 2, none)
  `{"week":7,"moves":[{"errand":"fern","throw":{"pear":2.0}}]}` => (7, 1, none)
  `{"week":7,"best_cloud":12,"moves":[FERN,TEA` => (1, 0, none)
  `[7]`                                     => (1, 0, none)
  `null`                                    => (1, 0, none)
  ""                                        => (1, 0, none)
}

const bad_moves: List<Text> = [
  `7`,
  `{"errand":"toast"}`,
  `{"errand":"juggling","throw":{"cherry":1}}`,
  `{"errand":"toast","throw":{"cherry":7}}`,
  `{"errand":"toast","throw":{}}`,
  `{"errand":"toast","throw":{"pear":1,"pear":2}}`,
  "[".repeat(200) + "]".repeat(200),
]

test "wherever a bad move is put in a week, just the turns before it are kept" (
  number: WeekNumber,
  best_cloud: CloudSize?,
  choices: [u16; 28],
) {
  var week = Week(number), earlier = List<Week>(), moves = List<Text>()
  for choice in choices {
    errands = Errand.all.filter(errand => week.offers(errand))
    throws = week.dice.throws(Color.all[choice % 3..])
    move = Move { errand: errands[choice % errands.size], throw: throws[choice % throws.size] }
    earlier.push(week)
    moves.push(json.encode(move))
    week.play(move.errand, move.throw)
  }

  for turn, choice in choices {
    var damaged = copy moves
    damaged.insert(turn, bad_moves[choice % bad_moves.size])
    text = json.object()
      .int("week", number)
      .raw_list("moves", damaged)
      .int("best_cloud", best_cloud)
      .finish()
    expect rescue(text) == SavedGame(week: earlier[turn], best_cloud: best_cloud)
  }
}

test "a move after Sunday evening goes, and the finished week stays" {
  week = week_at(7, 28)
  text = json.encode(SavedGame(week: week)).replace("]", `,{"errand":"fern","throw":{"pear":2}}]`)
  expect read_save(text) is none and rescue(text).week == week
}
