// One side of a die. It takes its color from the `data-die` of an element round it.
import ./die { Face }

// The pips' places on a grid of three by three, counted across and then down.
table pips(face: Face) -> List<Int> {
  1 => [4]
  2 => [2, 6]
  3 => [2, 4, 6]
  4 => [0, 2, 6, 8]
  5 => [0, 2, 4, 6, 8]
  6 => [0, 2, 3, 5, 6, 8]
}

pub view DieFace(face: Face, is_spent: Bool = false) {
  <svg
    class="face"
    class.spent={is_spent}
    viewBox="0 0 40 40"
    role="img"
    aria-label={if is_spent { "{face} spent" } else { "{face}" }}
  >
    <rect x="2" y="2" width="36" height="36" rx="8"/>
    for pip in pips(face) {
      <circle cx={11 + pip % 3 * 9} cy={11 + pip / 3 * 9} r="3.6"/>
    }
  </svg>
}
