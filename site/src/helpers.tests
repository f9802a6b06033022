import ./dice { Dice }
import ./die { Die, Face, all_faces }

// A die that has just these faces left.
pub fn die_with(left: [Face]) -> Die {
  var die = Die()
  for face in all_faces {
    if not left.has(face) { die.spend(face) }
  }

  die
}

pub fn dice_with(cherry: [Face], pear: [Face], plum: [Face]) -> Dice {
  Dice { cherry: die_with(cherry), pear: die_with(pear), plum: die_with(plum) }
}
