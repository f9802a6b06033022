import ./dice { Dice, Throw }
import ./die { Die, Face, all_faces }
import ./week { Week }

// A die that has just these faces left.
pub fn die_with(left: [Face]) -> Die {
  var die = Die()
  for face in all_faces {
    if not left.has(face) { die.spend(face) }
  }

  die
}

pub fn dice_with(cherry: [Face], pear: [Face], plum: [Face]) -> Dice {
  Dice { cherry: die_with(cherry), pear: die_with(pear), plum: die_with(plum) }
}

// Plays each throw on the trifle that's on offer.
pub fn potter(edit week: Week, throws: [Throw]) {
  for throw in throws { week.play(week.pastimes()[0], throw) }
}

// Passes some turns on trifles, rolling Plum's lowest face each time.
pub fn idle(edit week: Week, turns: Int) {
  for _ in 0..turns { potter(edit week, [Throw { plum: week.dice.plum.left[0] }]) }
}

// Tuesday morning of the first week, when the dentist is due. Cherry has 5 and 6 left, Pear has 1,
// 2 and 6, and Plum is full.
pub fn tuesday_morning() -> Week {
  var week = Week(1)
  week.play(:toast, Throw { cherry: 1, pear: 3 })
  week.play(:chess, Throw { cherry: 2, pear: 4 })
  week.play(:record, Throw { cherry: 3 })
  week.play(:crossword, Throw { cherry: 4, pear: 5 })
  week
}
