// The title, lettered by hand so that it looks the same whatever fonts there are.

const title = "USE UP THE BAD LUCK"
const letter_step = 23
const word_gap = 11

// Each letter's strokes fit a box of about 15 by 24.
table strokes(letter: u8) -> Str {
  'A'  => "M 0 24 L 7 0 L 15 24 M 3 17 H 12"
  'B'  => "M 1 24 V 0 q 12 0 12 6 q 0 5 -9 5 q 11 0 11 7 q 0 6 -14 6"
  'C'  => "M 14 3 Q 0 -5 0 12 Q 0 29 14 21"
  'D'  => "M 1 24 V 0 Q 15 0 15 12 Q 15 24 1 24"
  'E'  => "M 14 0 H 1 V 24 H 14 M 1 12 H 11"
  'H'  => "M 1 0 V 24 M 14 0 V 24 M 1 12 H 14"
  'K'  => "M 1 0 V 24 M 14 0 L 2 12 L 15 24"
  'L'  => "M 2 0 V 24 H 14"
  'P'  => "M 1 24 V 0 q 14 0 14 7 q 0 8 -14 8"
  'S'  => "M 13 2 Q 1 -3 1 6 Q 1 10 8 12 Q 14 14 14 18 Q 14 27 1 22"
  'T'  => "M 0 0 H 16 M 8 0 V 24"
  'U'  => "M 1 0 V 15 q 0 9 7 9 q 7 0 7 -9 V 0"
  else => ""
}

pub view Lettering() {
  <svg class="lettering" viewBox="-8 -9 398 42" role="img" aria-label="Use Up the Bad Luck">
    for at, letter in title.bytes key at {
      x = at * letter_step - title.bytes[..at].count(it => it == ' ') * (letter_step - word_gap)
      <g
        class.gloomy={at >= "USE UP THE ".size}
        transform="translate({x} {at * 5 % 3 - 1}) rotate({at * 7 % 5 * 2 - 4} 7 12)"
      >
        <path class="edge" d={strokes(letter)}/>
        <path class="paint" d={strokes(letter)}/>
      </g>
    }
  </svg>
}
