// Dice that have landed under a cup. app.stet only lets it be lifted as the turn is saved, so no
// code can see a throw, dislike it and roll again.
import ./dice { Color, Dice, Throw }

pub type Cup { throw: Throw }

pub fn Cup.new(dice: Dice, hand: [Color]) -> Cup {
  claim Dice.roll.calls.size == 1 and Dice.roll(dice, hand) returned result.throw

  Cup { throw: dice.roll(hand) }
}

pub fn Cup.lift(self) -> Throw { @throw }
