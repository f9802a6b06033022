import ./helpers { dice_with, die_with }

fn is_exactly(odds: Odds, wins: Int, throws: Int) -> Bool {
  odds.wins * throws == wins * odds.throws
}

test "a die is worth draining if it has a low face, and time to refill" {
  expect is_worth_draining(die_with([3, 4, 6]), 3) and is_worth_draining(Die(), 6)
  expect not is_worth_draining(die_with([3, 4, 6]), 2) and not is_worth_draining(Die(), 5)
  expect not is_worth_draining(die_with([4, 5]), 27)
}

test "a drained chance is an exact fraction, for full, uneven, nearly spent and sour dice" {
  expect is_exactly(drained_odds(:at_least(13), Dice {}, 6), 9, 16)

  uneven = dice_with([3, 4, 6], [1, 3, 4, 5, 6], [1, 2, 3])
  expect is_exactly(drained_odds(:at_least(13), uneven, 3), 227, 540)
  expect is_exactly(drained_odds(:at_least(13), dice_with([3], [5], [5]), 1), 2, 3)

  sour = dice_with([2, 3], [2, 3], [2, 3])
  expect is_exactly(drained_odds(:at_least(10), sour, 6), 5, 8)
  expect is_exactly(drained_odds(:at_least(12), sour, 10), 133, 192)
}

data Position { faces: List<List<Face>>, spare: Int }

// A slow model, which drains the three dice together by trying every throw of every turn.
fn played_out(goal: Goal, dice: Dice, spare: Int, edit known: Map<Position, F64>) -> F64 {
  position = Position { faces: Color.all.map(color => dice.die(color).left), spare }
  if known.get(position) is some(chance) { return chance }

  hand = Color.all.filter(color => {
    left = dice.die(color).left
    (left.has(1) or left.has(2) or left.has(3)) and left.size <= spare
  })

  throws = dice.throws(if hand.is_empty() { Color.all } else { hand })
  var wins = 0.0
  for throw in throws {
    if hand.is_empty() {
      if goal.is_met(throw.total()) { wins += 1.0 }
    } else {
      var next = copy dice
      next.spend(throw)
      wins += played_out(goal, next, spare - 1, edit known)
    }
  }

  known[position] = wins / F64(throws.size)
  wins / F64(throws.size)
}

// `bits` has one for each face that's left.
fn faces_in(bits: Int) -> List<Face> { all_faces.filter(face => ((bits >> (face - 1)) & 1) == 1) }

fn check_against_model(goal: Goal, dice: Dice, spare: SpareTurns, edit known: Map<Position, F64>) {
  odds = drained_odds(goal, dice, spare)
  chance = played_out(goal, dice, spare, edit known)
  expect (F64(odds.wins) / F64(odds.throws) - chance).abs() < 1e-13
}

// Pear and Plum only have a 4, so the goals tell apart the chance of each of Cherry's faces.
test "any one die, with any time to spare, drains as it does when every roll is played out" {
  goal = Goal.at_least(8 + each(1..=6))
  var known = Map<Position, F64>()
  for bits in 1..64 {
    for spare in 0..28 {
      check_against_model(goal, dice_with(faces_in(bits), [4], [4]), spare, edit known)
    }
  }
}

type Bits = Int where 1 <= it < 64
type Total = Int where 7 <= it <= 13
type FewTurns = Int where 0 <= it <= 5

test "three dice drain as they do when every throw is played out" (
  cherry: Bits,
  pear: Bits,
  plum: Bits,
  lowest: Total,
  spare: FewTurns,
) {
  var known = Map<Position, F64>()
  dice = dice_with(faces_in(cherry), faces_in(pear), faces_in(plum))
  check_against_model(:at_least(lowest), dice, spare, edit known)
}

test "dice that refill on different turns, and are drained again, agree with that too" {
  var known = Map<Position, F64>()
  check_against_model(:at_least(13), dice_with([1], [2, 6], [1, 3, 4, 5]), 8, edit known)
}
