import ./helpers { dice_with }
import ./luck { RandomLuck }

with Luck = RandomLuck {}

test "a hand lands in every combination of its remaining faces" {
  dice = dice_with([1, 5], [2, 3, 4], [6])
  expect dice.throws([:plum, :cherry])
    == [Throw { cherry: 1, plum: 6 }, Throw { cherry: 5, plum: 6 }]
  expect dice.throws(Color.all).map(throw => throw.total()) == [9, 10, 11, 13, 14, 15]
}

test "a throw spends only the dice that were thrown" {
  var dice = dice_with([1, 5], [2, 3, 4], [6])
  dice.spend(Throw { cherry: 5, plum: 6 })
  expect dice.cherry.left == [1] and dice.pear.left == [2, 3, 4] and dice.plum.is_full()
  expect not dice.can_show(Throw { cherry: 5, pear: 2 })
}

test "three full dice can roll all 216 throws, from 1, 1, 1 to 6, 6, 6" {
  seen = Set.of(List.filled_by(5000, _ => Dice {}.roll(Color.all)))
  expect seen.size == 216 and seen.has(Throw { cherry: 6, pear: 6, plum: 6 })
}

// A fair count is 1,000, with a standard deviation of 22.
test "a lone die with 1 and 6 left rolls each about as often" {
  dice = dice_with([2, 3], [1, 6], [4])
  throws = List.filled_by(2000, _ => dice.roll([:pear]))
  expect throws.all(throw => throw == Throw { pear: 1 } or throw == Throw { pear: 6 })
  expect 900 <= throws.count(throw => throw.pear == 6) <= 1100
}
