fn after(faces: [Face]) -> Die {
  var die = Die()
  for face in faces { die.spend(face) }
  die
}

test "a die forgets each face that it rolls" {
  expect after([4]).left == [1, 2, 3, 5, 6]
  expect after([4, 1, 6, 2, 5]).left == [3]
}

test "the sixth roll refills it, and its last face can then come up again" {
  expect after([4, 1, 6, 2, 5, 3]).left == [1, 2, 3, 4, 5, 6]
  expect after([4, 1, 6, 2, 5, 3, 3]).left == [1, 2, 4, 5, 6]
}

test "every round of six shows all six faces" (picks: [u8; 18]) {
  var die = Die()
  for pick in picks { die.spend(die.left[pick % die.left.size]) }
  for round in die.rolls.chunks(6) { expect round.sorted() == [1, 2, 3, 4, 5, 6] }
}

test "a die is sweet once its low faces have gone, and sour once its high ones have" {
  expect after([]).flavor() == :full
  expect after([1]).flavor() == :sweet
  expect after([2]).flavor() == :middling
  expect after([4]).flavor() == :sour
  expect after([1, 6]).flavor() == :middling
}
