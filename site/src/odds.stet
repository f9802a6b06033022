// What an errand asks of a roll, and how likely the dice are to give it.
import ./dice { Color, Dice }

pub type Goal = at_least(Int) | at_most(Int)

pub fn Goal.is_met(self, total: Int) -> Bool {
  // A total that equals the goal's number meets it, and so does any on the better side.
  claim if self is :at_least(lowest) { result == not (total < lowest) }
  claim if self is :at_most(highest) { result == not (total > highest) }

  match self {
    :at_least(lowest) => total >= lowest
    :at_most(highest) => total <= highest
  }
}

// Of `throws` equally likely throws, `wins` meet the goal.
pub data Odds { wins: Size, throws: Size } where wins <= throws and throws >= 1

pub fn Odds.of_goal(goal: Goal, dice: Dice, hand: [Color]) -> Odds {
  claim result.throws == dice.throws(hand).size
  claim result.wins == dice.throws(hand).count(throw => goal.is_met(throw.total()))

  throws = dice.throws(hand)
  Odds { wins: throws.count(throw => goal.is_met(throw.total())), throws: throws.size }
}

// The nearest whole percent, except that 0 and 100 are kept for what's certain.
pub fn Odds.percent(self) -> Int {
  claim (result == 0) == (@wins == 0) and (result == 100) == (@wins == @throws)
  claim (result * @throws - 100 * @wins).abs() < @throws
  claim if 1 < result < 99 { 2 * (result * @throws - 100 * @wins).abs() <= @throws }

  if @wins == 0 { return 0 }
  if @wins == @throws { return 100 }
  ((200 * @wins + @throws) / (2 * @throws)).clamp(1, 99)
}

// Nobody loses a roll that was shown as 100%, or wins one that was shown as 0%.
pub proof fn certainty_is_honest(goal: Goal, dice: Dice, hand: [Color]) {
  spec shown = Odds.of_goal(goal, dice, hand).percent()
  claim (shown == 100) == every throw in dice.throws(hand) { goal.is_met(throw.total()) }
  claim (shown == 0) == every throw in dice.throws(hand) { not goal.is_met(throw.total()) }
}

// Of the numbers that `Dice.roll` may draw, the share that win is the chance that's shown.
pub proof fn odds_are_the_share_of_winning_draws(goal: Goal, dice: Dice, hand: [Color]) {
  spec throws = dice.throws(hand)
  spec odds = Odds.of_goal(goal, dice, hand)
  claim odds.wins == range_list(0, odds.throws).count(drawn => goal.is_met(throws[drawn].total()))
}

pub const highest_total = 18

// How many of the hand's throws come to each total, which is the index.
pub fn spread(dice: Dice, hand: [Color]) -> List<Int> {
  claim result.size == highest_total + 1
  claim every total, count in result {
    count == dice.throws(hand).count(throw => throw.total() == total)
  }

  throws = dice.throws(hand)
  List.filled_by(highest_total + 1, total => throws.count(throw => throw.total() == total))
}
