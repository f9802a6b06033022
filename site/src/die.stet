// A die that forgets each face after rolling it, until it has shown all six.

pub type Face = Int where 1 <= it <= 6

pub const all_faces: List<Face> = [1, 2, 3, 4, 5, 6]

// `rolls` has every face that the die has shown, in rounds of six, and `left` has the faces that it
// can show next, from low to high.
pub type Die { pub readonly rolls: List<Face>, pub readonly left: List<Face> }
  // No face comes up twice in a round.
  claim every later in 0..@rolls.size {
    every earlier in 0..later { earlier / 6 != later / 6 or @rolls[earlier] != @rolls[later] }
  }
  // The faces that are left are just those that this round hasn't shown.
  claim every face in 1..=6 {
    @left.has(face) == every at in @rolls.size / 6 * 6..@rolls.size { @rolls[at] != face }
  }
  claim @left.size == 6 - @rolls.size % 6
  claim every later in 0..@left.size {
    every earlier in 0..later { @left[earlier] < @left[later] }
  }

pub fn Die.new() -> Die {
  claim result.rolls.is_empty() and result.left == [1, 2, 3, 4, 5, 6]

  Die { rolls: [], left: all_faces }
}

pub fn Die.is_full(self) -> Bool { @left.size == 6 }

pub fn Die.has_low_face(self) -> Bool { @left.any(face => face <= 3) }

// Records that the die came up `face`. Spending the last face refills it.
pub fn Die.spend(edit self, face: Face) {
  require @left.has(face)
  claim @rolls == old @rolls + [face]
  claim if old @left.size == 1 { @left == [1, 2, 3, 4, 5, 6] }
  claim if old @left.size > 1 {
    every other in 1..=6 { @left.has(other) == (other != face and old @left.has(other)) }
  }

  at = @left.find(face) else panic("the die has forgotten this face")
  @left.remove(at)
  @rolls.push(face)
  if @left.is_empty() { @left = all_faces }
}

// An ordinary die averages three and a half. A sour one is worse than that, and a sweet one
// averages at least four. That doesn't say which are worth draining.
pub type Flavor = full | sour | middling | sweet

pub fn Die.flavor(self) -> Flavor {
  claim (result == :full) == (@left.size == 6)
  claim (result == :sour) == (@left.size < 6 and 10 * @left.sum() < 35 * @left.size)
  claim (result == :sweet) == (@left.size < 6 and @left.sum() / @left.size >= 4)

  if @is_full() { return :full }
  if 2 * @left.sum() < 7 * @left.size { return :sour }
  if @left.sum() >= 4 * @left.size { :sweet } else { :middling }
}
