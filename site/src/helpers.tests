import ./dice { Color, Dice, Throw }
import ./die { Die, Face, all_faces }
import ./errands { Errand }
import ./week { Week, WeekNumber }

// A die that has just these faces left.
pub fn die_with(left: [Face]) -> Die {
  var die = Die()
  for face in all_faces {
    if not left.has(face) { die.spend(face) }
  }

  die
}

pub fn dice_with(cherry: [Face], pear: [Face], plum: [Face]) -> Dice {
  Dice { cherry: die_with(cherry), pear: die_with(pear), plum: die_with(plum) }
}

// Plays each throw on the trifle that's on offer.
pub fn potter(edit week: Week, throws: [Throw]) {
  for throw in throws { week.play(week.pastimes()[0], throw) }
}

// Passes some turns on trifles, rolling Plum's lowest face each time.
pub fn idle(edit week: Week, turns: Int) {
  for _ in 0..turns { potter(edit week, [Throw { plum: week.dice.plum.left[0] }]) }
}

pub fn week_at(number: WeekNumber, turn: Int) -> Week {
  var played = Week(number)
  idle(edit played, turn)
  played
}

// Tuesday morning of the first week, when the dentist is due. Cherry has 5 and 6 left, Pear has 1,
// 2 and 6, and Plum is full.
pub fn tuesday_morning() -> Week {
  var week = Week(1)
  week.play(:toast, Throw { cherry: 1, pear: 3 })
  week.play(:chess, Throw { cherry: 2, pear: 4 })
  week.play(:record, Throw { cherry: 3 })
  week.play(:crossword, Throw { cherry: 4, pear: 5 })
  week
}

// Plays the first week's opening turns. Each has Cherry's, Pear's and Plum's faces, with 0 for a
// die that wasn't rolled.
pub fn week_after(moves: [(Errand, Int, Int, Int)]) -> Week {
  var week = Week(1)
  for (errand, cherry, pear, plum) in moves {
    week.play(errand, Throw { cherry: Face.of(cherry), pear: Face.of(pear), plum: Face.of(plum) })
  }

  week
}

// Monday evening. Cherry has 3, 4 and 6 left, Plum has 1, 2 and 3, and Pear has only spent its 2.
pub fn uneven_dice() -> Week {
  week_after([(:dentist, 1, 2, 6), (:toast, 2, 0, 5), (:crossword, 5, 0, 4)])
}

// Monday evening. Each die has 4, 5 and 6 left.
pub fn drained_dice() -> Week {
  week_after([(:toast, 1, 1, 1), (:crossword, 2, 2, 2), (:fern, 3, 3, 3)])
}

// The turn after that, when the dentist is due. Each die has 5 and 6 left.
pub fn fives_and_sixes() -> Week {
  week_after([(:toast, 1, 1, 1), (:crossword, 2, 2, 2), (:fern, 3, 3, 3), (:jar, 4, 4, 4)])
}

// Tuesday lunchtime, with one turn to spare for the interview. The dice have just 3, 5 and 5.
pub fn sure_interview() -> Week {
  week_after([
    (:dentist, 6, 6, 6), (:toast, 1, 1, 1), (:crossword, 2, 2, 2), (:fern, 4, 3, 3),
    (:jar, 5, 4, 4),
  ])
}

// The same, but each die has just a 4.
pub fn hopeless_interview() -> Week {
  week_after([
    (:dentist, 6, 6, 6), (:toast, 1, 1, 1), (:crossword, 2, 2, 2), (:fern, 3, 3, 3),
    (:jar, 5, 5, 5),
  ])
}

// Tuesday morning, with the dentist and the interview done. Each die has 2 and 3 left.
pub fn sour_dice() -> Week {
  week_after([(:dentist, 4, 4, 4), (:interview, 5, 5, 5), (:toast, 6, 6, 6), (:crossword, 1, 1, 1)])
}

// The dentist is won and the interview flops. The other 26 turns go on trifles, with all three
// dice.
pub fn week_of_trifles() -> Week {
  var week = week_after([(:dentist, 1, 2, 6), (:interview, 2, 1, 5)])
  while not week.is_over() { potter(edit week, [week.dice.throws(Color.all)[0]]) }
  week
}

// The cloud is 97 on Tuesday morning. The interview takes off 18, the speech adds 10, and the
// bookcase takes off 6. Two big deals and four chores are missed, which adds 2 × 10 + 4 × 4.
// Of the last 21 trifles, Plum wins 8 and loses 13, so the cloud ends at 124.
pub fn finished_week() -> Week {
  var week = tuesday_morning()
  week.play(:interview, Throw { cherry: 6, pear: 6, plum: 1 })
  week.play(:speech, Throw { pear: 1 })
  week.play(:bookcase, Throw { cherry: 5, pear: 2, plum: 3 })
  idle(edit week, 21)
  week
}
