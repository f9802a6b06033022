// The raincloud, which is drawn round the origin. It enjoys a flop, and worries as it shrinks.
import ./sulker { Outcome }

const outline =
  "M -52 26 a 21 21 0 0 1 -6 -41 a 27 27 0 0 1 44 -15 a 26 26 0 0 1 48 8 " + "a 24 24 0 0 1 22 48 Z"

// Its area follows its size, within the limits of a wisp and of the panel.
pub fn cloud_scale(size: Int) -> F64 { (F64(size.clamp(6, 150)) / 100.0).sqrt() }

table shade(size: Int) -> Literal {
  ..=24    => "#f4f6fc"
  25..=49  => "#ccd4e8"
  50..=79  => "#a9b4d0"
  80..=109 => "#8894b3"
  else     => "#6c7596"
}

// The rain falls as far as `ground`.
pub view Cloud(size: Int, outcome: Outcome, ground: Int) {
  live streaks = min(size.ceil_div(14), 10)

  for streak in 0..@streaks {
    <path
      class="rain"
      d="M {(2 * streak + 1 - @streaks) * 8} {streak * 7 % 3 * 4} V {ground}"
      style.--phase={streak * 13 % 30}
    />
  }
  <g class="cloud" style.scale={cloud_scale(size)}>
    if outcome == :lost {
      <path class="yellow" d="M 48 18 l -8 26 h 11 l -5 24 l 24 -32 h -12 l 7 -18 Z"/>
    }
    <path d={outline} fill={shade(size)}/>
    <path class="shine" d="M -50 -14 a 19 19 0 0 1 18 -16"/>
    if outcome == :won or (outcome == :pending and size < 50) {
      <ellipse class="white" cx="-10" cy="-2" rx="7" ry="8"/>
      <ellipse class="white" cx="14" cy="-2" rx="7" ry="8"/>
      <path d="M -9 0 v 1 M 15 0 v 1" stroke-width="5"/>
      <path d="M -19 -13 l 11 -5 M 23 -13 l -11 -5 M -6 16 q 4 -5 8 0 q 4 4 8 -1"/>
    } else {
      <path
        class="white"
        d="M -19 -7 l 16 3 a 8 8 0 0 1 -16 -3 Z M 23 -7 l -16 3 a 8 8 0 0 0 16 -3 Z"
      />
      <path d="M -10 -2 v 1 M 15 -2 v 1" stroke-width="4.5"/>
      if outcome == :lost {
        <path class="white" d="M -12 9 h 29 q -3 11 -14 11 q -12 0 -15 -11 Z"/>
      } else {
        <path d="M -6 14 q 11 4 19 -4"/>
      }
    }
  </g>
}
