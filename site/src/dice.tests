import ./helpers { dice_with }

test "a hand lands in every combination of its remaining faces" {
  dice = dice_with([1, 5], [2, 3, 4], [6])
  expect dice.throws([:plum, :cherry])
    == [Throw { cherry: 1, plum: 6 }, Throw { cherry: 5, plum: 6 }]
  expect dice.throws(Color.all).map(throw => throw.total()) == [9, 10, 11, 13, 14, 15]
}

test "a throw spends only the dice that were thrown" {
  var dice = dice_with([1, 5], [2, 3, 4], [6])
  dice.spend(Throw { cherry: 5, plum: 6 })
  expect dice.cherry.left == [1] and dice.pear.left == [2, 3, 4] and dice.plum.is_full()
  expect not dice.can_show(Throw { cherry: 5, pear: 2 })
}
