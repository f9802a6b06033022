// Shows that a drained chance is exactly how often draining wins. draining.stet takes a short cut,
// so the first two lemmas hold it to what a player does on each turn. Every turn of draining uses
// up a spare one, so only one chance can satisfy them both.
import ./dice { Color, Dice }
import ./die { Die, Face, all_faces }
import ./draining { SpareTurns, all_shares, drained_share, is_worth_draining }
import ./odds { Goal }

// The drained chance, in shares of `all_shares` cubed. `drained_odds` is proved to return this.
pub spec fn drained_wins(goal: Goal, dice: Dice, spare: SpareTurns) -> Int {
  winning_shares(goal, (dice.cherry, spare), (dice.pear, spare), (dice.plum, spare))
}

// With no die worth draining, it's the share of the remaining faces' combinations that win.
pub proof fn with_nothing_to_drain(goal: Goal, dice: Dice, spare: SpareTurns) {
  require every color: Color { not is_worth_draining(dice.die(color), spare) }

  spec (cherry, pear, plum) = (dice.cherry.left, dice.pear.left, dice.plum.left)
  spec winners = cherry.sum(a => pear.sum(b => plum.sum(c => score(goal, a + b + c))))
  claim drained_wins(goal, dice, spare) * (cherry.size * pear.size * plum.size)
    == all_shares * all_shares * all_shares * winners

  spec (x, y, z) = (all_shares / cherry.size, all_shares / pear.size, all_shares / plum.size)
  prove x * cherry.size == all_shares
    and y * pear.size == all_shares
    and z * plum.size == all_shares
  prove every a in 1..=6 {
    mean_of_two(goal, (dice.pear, spare), (dice.plum, spare), a)
      == y * z * winners_of_two(goal, dice, a)
  } by {
    two_resting_dice(goal, dice, spare, a)
  }

  resting_mean(
    dice.cherry,
    spare,
    y * z,
    a => winners_of_two(goal, dice, a),
    a => mean_of_two(goal, (dice.pear, spare), (dice.plum, spare), a),
  )
  sum_same(
    cherry,
    a => winners_of_two(goal, dice, a),
    a => pear.sum(b => plum.sum(c => score(goal, a + b + c))),
  )
}

// Otherwise it's the average of the next turn's, over every way that the dice can come out of this
// one.
pub proof fn after_a_turn_of_draining(
  goal: Goal,
  dice: Dice,
  spare: SpareTurns,
  cherries: [Die],
  pears: [Die],
  plums: [Die],
) {
  require spare > 0 and are_outcomes(dice.cherry, spare, cherries)
  require are_outcomes(dice.pear, spare, pears) and are_outcomes(dice.plum, spare, plums)

  spec next_wins = cherries.sum(
    cherry => pears.sum(
      pear => plums.sum(plum => drained_wins(goal, Dice { cherry, pear, plum }, spare - 1))
    )
  )
  claim drained_wins(goal, dice, spare) * (cherries.size * pears.size * plums.size) == next_wins

  spec (a, b, c) = ((dice.cherry, spare), (dice.pear, spare), (dice.plum, spare))
  prove every cherry in cherries {
    every pear in pears {
      plums.sum(plum => drained_wins(goal, Dice { cherry, pear, plum }, spare - 1))
        == plums.size * winning_shares(goal, (cherry, spare - 1), (pear, spare - 1), c)
    }
  } by {
    third_die_steps(goal, (cherry, spare - 1), (pear, spare - 1), dice.plum, spare, plums)
  }

  prove every cherry in cherries {
    pears.sum(pear => plums.sum(plum => drained_wins(goal, Dice { cherry, pear, plum }, spare - 1)))
      == plums.size * pears.size * winning_shares(goal, (cherry, spare - 1), b, c)
  } by {
    sum_scaled(
      pears,
      plums.size,
      pear => winning_shares(goal, (cherry, spare - 1), (pear, spare - 1), c),
      pear => plums.sum(plum => drained_wins(goal, Dice { cherry, pear, plum }, spare - 1)),
    )
    second_die_steps(goal, (cherry, spare - 1), c, dice.pear, spare, pears)
  }

  sum_scaled(
    cherries,
    plums.size * pears.size,
    cherry => winning_shares(goal, (cherry, spare - 1), b, c),
    cherry => pears.sum(
      pear => plums.sum(plum => drained_wins(goal, Dice { cherry, pear, plum }, spare - 1))
    ),
  )
  first_die_steps(goal, b, c, dice.cherry, spare, cherries)
}

// What a turn of draining can make of a die. If it's rolled, there's one outcome for each face
// left.
spec fn are_outcomes(die: Die, spare: Int, outcomes: [Die]) -> Bool {
  if is_worth_draining(die, spare) {
    outcomes.size == die.left.size
      and every at, face in die.left { outcomes[at].rolls == die.rolls + [face] }
  } else {
    outcomes == [die]
  }
}

// The rest of this file only serves those two lemmas.

spec fn score(goal: Goal, total: Int) -> Int {
  if 3 <= total <= 18 and goal.is_met(total) { 1 } else { 0 }
}

spec fn over_faces(value: fn(Face) -> Int) -> Int {
  value(1) + value(2) + value(3) + value(4) + value(5) + value(6)
}

// The average value of the face that a drained die shows, in shares.
pub spec fn mean(die: Die, spare: SpareTurns, value: fn(Face) -> Int) -> Int {
  all_faces.sum(face => drained_share(die, spare, face) * value(face))
}

// A die, and the turns that it has to spare.
type Timed = (Die, SpareTurns)

spec fn winning_shares(goal: Goal, first: Timed, second: Timed, third: Timed) -> Int {
  mean(first.0, first.1, a => mean_of_two(goal, second, third, a))
}

// This takes the first die to have shown `a`.
spec fn mean_of_two(goal: Goal, second: Timed, third: Timed, a: Int) -> Int {
  mean(second.0, second.1, b => mean(third.0, third.1, c => score(goal, a + b + c)))
}

proof fn order_is_free(goal: Goal, a: Timed, b: Timed, c: Timed) {
  claim winning_shares(goal, a, b, c) == winning_shares(goal, b, a, c)
  claim winning_shares(goal, a, b, c) == winning_shares(goal, a, c, b)
}

proof fn sum_by_face(faces: [Face], value: fn(Face) -> Int) {
  require every later in 0..faces.size {
    every earlier in 0..later { faces[earlier] < faces[later] }
  }

  claim faces.sum(value) == over_faces(face => if faces.has(face) { value(face) } else { 0 })

  if faces.size > 0 { sum_by_face(faces[..faces.size - 1], value) }
}

// A die that isn't drained is as likely to show one remaining face as another.
proof fn resting_mean(
  die: Die,
  spare: SpareTurns,
  factor: Int,
  value: fn(Face) -> Int,
  scaled: fn(Face) -> Int,
) {
  require not is_worth_draining(die, spare)
  require every face in 1..=6 { scaled(face) == factor * value(face) }
  claim mean(die, spare, scaled) == all_shares / die.left.size * factor * die.left.sum(value)

  spec each_face = all_shares / die.left.size
  prove every face in 1..=6 {
    drained_share(die, spare, face) == each_face * flag(die.left.has(face))
  } by {
    cases die.left.size
  }

  prove every face in all_faces {
    drained_share(die, spare, face) * scaled(face)
      == each_face * factor * if die.left.has(face) { value(face) } else { 0 }
  }

  sum_scaled(
    all_faces,
    each_face * factor,
    face => if die.left.has(face) { value(face) } else { 0 },
    face => drained_share(die, spare, face) * scaled(face),
  )
  sum_by_face(die.left, value)
}

// This takes Cherry to have shown `a`.
spec fn winners_of_two(goal: Goal, dice: Dice, a: Int) -> Int {
  dice.pear.left.sum(b => dice.plum.left.sum(c => score(goal, a + b + c)))
}

proof fn two_resting_dice(goal: Goal, dice: Dice, spare: SpareTurns, a: Int) {
  require not is_worth_draining(dice.pear, spare) and not is_worth_draining(dice.plum, spare)

  spec (y, z) = (all_shares / dice.pear.left.size, all_shares / dice.plum.left.size)
  claim mean_of_two(goal, (dice.pear, spare), (dice.plum, spare), a)
    == y * z * winners_of_two(goal, dice, a)

  prove every b in 1..=6 {
    mean(dice.plum, spare, c => score(goal, a + b + c))
      == z * dice.plum.left.sum(c => score(goal, a + b + c))
  } by {
    resting_mean(dice.plum, spare, 1, c => score(goal, a + b + c), c => score(goal, a + b + c))
  }

  resting_mean(
    dice.pear,
    spare,
    z,
    b => dice.plum.left.sum(c => score(goal, a + b + c)),
    b => mean(dice.plum, spare, c => score(goal, a + b + c)),
  )
}

spec fn flag(is_set: Bool) -> Int {
  if is_set { 1 } else { 0 }
}

proof fn counts_by_face(die: Die) {
  claim die.left.size == over_faces(face => flag(die.left.has(face)))
  claim die.left.count(it => it <= 3)
    == flag(die.left.has(1)) + flag(die.left.has(2)) + flag(die.left.has(3))

  sum_by_face(die.left, _ => 1)
  sum_by_face(die.left, face => flag(face <= 3))
}

// A share depends on just these things about a die.
spec fn share_given(size: Int, lows: Int, has_face: Bool, spare: Int, face: Int) -> Int {
  each_face = 60 / max(size, 1)
  if lows == 0 or size > spare { return each_face * 96 * flag(has_face) }
  low = 16 >> ((spare - size) / 6)
  each_face * (96 * flag(has_face and face > 3) + lows * if face <= 3 { low } else { 32 - low })
}

spec fn lows_of(die: Die) -> Int {
  flag(die.left.has(1)) + flag(die.left.has(2)) + flag(die.left.has(3))
}

proof fn share_is_given(die: Die, spare: SpareTurns, face: Face) {
  claim drained_share(die, spare, face)
    == share_given(die.left.size, lows_of(die), die.left.has(face), spare, face)

  counts_by_face(die)
}

spec fn share_after(die: Die, rolled: Face, spare: Int, face: Int) -> Int {
  if die.left.size == 1 { return share_given(6, 3, true, spare - 1, face) }
  share_given(
    die.left.size - 1,
    lows_of(die) - flag(rolled <= 3),
    1 <= face <= 6 and die.left.has(face) and face != rolled,
    spare - 1,
    face,
  )
}

proof fn share_of_outcome(die: Die, next: Die, rolled: Face, spare: SpareTurns, face: Face) {
  require spare > 0 and die.left.has(rolled) and next.rolls == die.rolls + [rolled]
  claim drained_share(next, spare - 1, face) == share_after(die, rolled, spare, face)

  share_is_given(next, spare - 1, face)
  prove every other in 1..=6 {
    next.left.has(other) == (die.left.size == 1 or (other != rolled and die.left.has(other)))
  }
}

proof fn shares_add_up(die: Die, spare: SpareTurns, face: Face) {
  require is_worth_draining(die, spare)
  claim die.left.sum(rolled => share_after(die, rolled, spare, face))
    == die.left.size * drained_share(die, spare, face)

  counts_by_face(die)
  share_is_given(die, spare, face)
  sum_by_face(die.left, rolled => share_after(die, rolled, spare, face))
}

// The heart of it: for one die and one face, a share is the average of the next turn's.
proof fn share_steps(die: Die, spare: SpareTurns, outcomes: [Die], face: Face) {
  require spare > 0 and are_outcomes(die, spare, outcomes)
  claim outcomes.sum(next => drained_share(next, spare - 1, face))
    == outcomes.size * drained_share(die, spare, face)

  if is_worth_draining(die, spare) {
    prove every at, rolled in die.left {
      drained_share(outcomes[at], spare - 1, face) == share_after(die, rolled, spare, face)
    } by {
      share_of_outcome(die, outcomes[at], rolled, spare, face)
    }

    shares_add_up(die, spare, face)
  }
}

proof fn sum_of_means(dice: [Die], spare: SpareTurns, value: fn(Face) -> Int) {
  claim dice.sum(die => mean(die, spare, value))
    == all_faces.sum(face => dice.sum(die => drained_share(die, spare, face)) * value(face))

  if dice.size > 0 { sum_of_means(dice[..dice.size - 1], spare, value) }
}

proof fn mean_steps(die: Die, spare: SpareTurns, outcomes: [Die], value: fn(Face) -> Int) {
  require spare > 0 and are_outcomes(die, spare, outcomes)
  claim outcomes.sum(next => mean(next, spare - 1, value))
    == outcomes.size * mean(die, spare, value)

  sum_of_means(outcomes, spare - 1, value)
  prove every face in all_faces {
    outcomes.sum(next => drained_share(next, spare - 1, face)) * value(face)
      == outcomes.size * (drained_share(die, spare, face) * value(face))
  } by {
    share_steps(die, spare, outcomes, face)
  }

  sum_scaled(
    all_faces,
    outcomes.size,
    face => drained_share(die, spare, face) * value(face),
    face => outcomes.sum(next => drained_share(next, spare - 1, face)) * value(face),
  )
}

// So the chance of winning is too, if the dice take their turn one at a time.
proof fn first_die_steps(
  goal: Goal,
  b: Timed,
  c: Timed,
  die: Die,
  spare: SpareTurns,
  outcomes: [Die],
) {
  require spare > 0 and are_outcomes(die, spare, outcomes)
  claim outcomes.sum(next => winning_shares(goal, (next, spare - 1), b, c))
    == outcomes.size * winning_shares(goal, (die, spare), b, c)

  mean_steps(die, spare, outcomes, a => mean_of_two(goal, b, c, a))
}

proof fn second_die_steps(
  goal: Goal,
  a: Timed,
  c: Timed,
  die: Die,
  spare: SpareTurns,
  outcomes: [Die],
) {
  require spare > 0 and are_outcomes(die, spare, outcomes)
  claim outcomes.sum(next => winning_shares(goal, a, (next, spare - 1), c))
    == outcomes.size * winning_shares(goal, a, (die, spare), c)

  first_die_steps(goal, a, c, die, spare, outcomes)
  order_is_free(goal, a, (die, spare), c)
  prove every next in outcomes {
    winning_shares(goal, a, (next, spare - 1), c) == winning_shares(goal, (next, spare - 1), a, c)
  } by {
    order_is_free(goal, a, (next, spare - 1), c)
  }
}

proof fn third_die_steps(
  goal: Goal,
  a: Timed,
  b: Timed,
  die: Die,
  spare: SpareTurns,
  outcomes: [Die],
) {
  require spare > 0 and are_outcomes(die, spare, outcomes)
  claim outcomes.sum(next => winning_shares(goal, a, b, (next, spare - 1)))
    == outcomes.size * winning_shares(goal, a, b, (die, spare))

  second_die_steps(goal, a, b, die, spare, outcomes)
  order_is_free(goal, a, b, (die, spare))
  prove every next in outcomes {
    winning_shares(goal, a, b, (next, spare - 1)) == winning_shares(goal, a, (next, spare - 1), b)
  } by {
    order_is_free(goal, a, b, (next, spare - 1))
  }
}
