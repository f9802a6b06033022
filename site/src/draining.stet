// Which dice are worth draining before an errand, and how often it's won once they've been drained.
import ./calendar { turns_a_week }
import ./dice { Color, Dice }
import ./die { Die, Face, all_faces }
import ./draining_proof { drained_wins, mean }
import ./odds { Goal, Odds }

pub type SpareTurns = Int where 0 <= it < turns_a_week

pub fn is_worth_draining(die: Die, spare: Int) -> Bool {
  claim result == ((any low in 1..=3 { die.left.has(low) }) and not (die.left.size > spare))

  die.has_low_face() and die.left.size <= spare
}

pub fn worth_draining(dice: Dice, spare: Int) -> List<Color> {
  claim every color: Color {
    result.has(color) == is_worth_draining(dice.die(color), spare)
  }

  Color.all.filter(color => is_worth_draining(dice.die(color), spare))
}

// The drained chance as a percent, if that beats the percent now with all three dice.
pub fn chance_if_better(goal: Goal, dice: Dice, spare: SpareTurns) -> Int? {
  spec if_drained = drained_odds(goal, dice, spare).percent()
  claim (result is none) == (if_drained <= Odds.of_goal(goal, dice, Color.all).percent())
  claim result is none or result == if_drained

  drained = drained_odds(goal, dice, spare).percent()
  if drained > Odds.of_goal(goal, dice, Color.all).percent() { drained } else { none }
}

// How often the goal is met by rolling just the dice that are worth draining, turn after turn until
// there are none, and then all three. Whether a die is rolled depends only on its own faces, so the
// three can be worked out apart.
pub fn drained_odds(goal: Goal, dice: Dice, spare: SpareTurns) -> Odds {
  claim result.wins == drained_wins(goal, dice, spare)
  claim result.throws == all_shares * all_shares * all_shares

  wins = weigh(dice.cherry, spare, a => {
    weigh(dice.pear, spare, b => {
      weigh(dice.plum, spare, c => if goal.is_met(a + b + c) { 1 } else { 0 })
    })
  })

  Odds { wins, throws: all_shares * all_shares * all_shares }
}

fn weigh(die: Die, spare: SpareTurns, value_of: fn(Face) -> Int) -> Int {
  claim result == mean(die, spare, value_of)

  all_faces.sum(face => drained_share(die, spare, face) * value_of(face))
}

// A die's chances are counted in shares, of which there are enough to keep them whole. 60 divides
// by any number of faces, and a refilled die needs 6 × 2⁴, since a week has time for four more
// rounds.
const refill_shares = 96
pub const all_shares = 60 * refill_shares

// How likely the die is to show `face` on the errand itself.
//
// Think of the die's faces as shuffled. Draining stops after the last low one, and the errand gets
// the next. Each high face is as likely to be that one as it would be to come up now. The rest of
// the time a low face comes last of all, so the die refills.
pub fn drained_share(die: Die, spare: SpareTurns, face: Face) -> Int {
  now = if die.left.has(face) { refill_shares } else { 0 }
  if not is_worth_draining(die, spare) { return 60 / die.left.size * now }

  kept = if face > 3 { now } else { 0 }
  refilled = die.left.count(it => it <= 3) * refilled_share(spare - die.left.size, face)
  60 / die.left.size * (kept + refilled)
}

// The same for a full die. Each round of six that it has time for halves a low face's chance, and
// a high face gains what's lost.
fn refilled_share(spare: SpareTurns, face: Face) -> Int {
  fair = refill_shares / 6
  low = fair >> (spare / 6)
  if face <= 3 { low } else { 2 * fair - low }
}
