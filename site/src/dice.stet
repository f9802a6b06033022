// The three dice together, and the ways in which a handful of them can land.
import json { Json }
import ./die { Die, Face }
import ./luck { Luck }
import ./pairs { has_no_repeats, pairs }

pub table Color | label: Str {
  cherry        | "Cherry"
  pear          | "Pear"
  plum          | "Plum"
}

pub data Dice { cherry: Die = Die(), pear: Die = Die(), plum: Die = Die() }

// What each die showed, with none for a die that stayed on the table.
pub data Throw { cherry: Face? = none, pear: Face? = none, plum: Face? = none }
pub Throw is Json

pub fn Throw.face(self, color: Color) -> Face? {
  match color {
    :cherry => @cherry
    :pear => @pear
    :plum => @plum
  }
}

// The dice that were thrown.
pub fn Throw.hand(self) -> List<Color> {
  claim every color: Color { result.has(color) == (@face(color) is not none) }

  Color.all.filter(color => @face(color) is not none)
}

pub fn Throw.total(self) -> Int {
  claim result == Color.all.filter_map(color => @face(color)).sum()

  (@cherry else 0) + (@pear else 0) + (@plum else 0)
}

pub fn Dice.die(self, color: Color) -> read Die {
  match color {
    :cherry => @cherry
    :pear => @pear
    :plum => @plum
  }
}

// Whether every face of the throw is still on its die.
pub fn Dice.can_show(self, throw: Throw) -> Bool {
  claim result == every color: Color {
    if throw.face(color) is some(face) { @die(color).left.has(face) }
  }

  Color.all.all(color => if throw.face(color) is some(face) {
    @die(color).left.has(face)
  } else {
    true
  })
}

pub fn Dice.spend(edit self, throw: Throw) {
  require @can_show(throw)
  claim every color: Color {
    match throw.face(color) {
      some(face) => @die(color).rolls == (old self).die(color).rolls + [face]
      none => identical(@die(color), (old self).die(color))
    }
  }

  if throw.cherry is some(face) { @cherry.spend(face) }
  if throw.pear is some(face) { @pear.spend(face) }
  if throw.plum is some(face) { @plum.spend(face) }
}

// Every way in which the dice in `hand` can land. A roll is drawn from this list, and its chance is
// counted from it too, so the two can't disagree.
pub fn Dice.throws(self, hand: [Color]) -> List<Throw> {
  // It has just the throws that show a remaining face on each die in the hand, and each only once.
  claim every throw: Throw {
    result.has(throw) == every color: Color {
      match throw.face(color) {
        some(face) => hand.has(color) and @die(color).left.has(face)
        none => not hand.has(color)
      }
    }
  }

  claim has_no_repeats(result) and result.size >= 1

  triples = pairs(@landings(:cherry, hand), pairs(@landings(:pear, hand), @landings(:plum, hand)))
  throws = triples.map(((cherry, (pear, plum))) => Throw { cherry, pear, plum })
  prove every throw: Throw {
    throws.has(throw) == triples.has((throw.cherry, (throw.pear, throw.plum)))
  }

  throws
}

// Throws the dice in `hand`, without spending their faces.
pub fn Dice.roll(self, hand: [Color]) -> Throw {
  // It draws just one random number, and each throw has exactly one number that leads to it. So if
  // the numbers are equally likely, the throws are too.
  claim Luck.below.calls.size == 1
  claim any Luck.below(limit) returned drawn {
    limit == @throws(hand).size and result == @throws(hand)[drawn]
  }

  throws = @throws(hand)
  throws[Luck.below(throws.size)]
}

fn Dice.landings(self, color: Color, hand: [Color]) -> List<Face?> {
  claim every landing: Face? {
    result.has(landing) == match landing {
      some(face) => hand.has(color) and @die(color).left.has(face)
      none => not hand.has(color)
    }
  }

  claim has_no_repeats(result) and result.size >= 1

  if hand.has(color) { @die(color).left.map(face => some(face)) } else { [none] }
}
