import ./helpers { dice_with }

test "full dice have the odds of ordinary dice" {
  expect Odds.of_goal(:at_least(13), Dice {}, Color.all) == Odds { wins: 56, throws: 216 }
  expect Odds.of_goal(:at_most(4), Dice {}, [:cherry, :plum]) == Odds { wins: 6, throws: 36 }
}

test "spent faces don't count, and nor do dice that aren't in the hand" {
  dice = dice_with([5, 6], [1, 2, 6], [4])
  expect Odds.of_goal(:at_least(12), dice, Color.all) == Odds { wins: 3, throws: 6 }
  expect Odds.of_goal(:at_least(12), dice, [:cherry, :pear]) == Odds { wins: 1, throws: 6 }
  expect Odds.of_goal(:at_most(2), dice, [:pear]) == Odds { wins: 2, throws: 3 }
}

test "a long shot isn't rounded to 0%, or a near certainty to 100%" {
  expect Odds { wins: 1, throws: 216 }.percent() == 1
  expect Odds { wins: 215, throws: 216 }.percent() == 99
  expect Odds { wins: 2, throws: 3 }.percent() == 67
  expect Odds { wins: 1, throws: 3 }.percent() == 33
}
