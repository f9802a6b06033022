// The hero, who stands at the origin in a yellow raincoat and faces right.

pub type Outcome = pending | won | lost

table arms(outcome: Outcome) -> Str {
  :pending => "M -20 -72 Q -33 -56 -31 -36 M 20 -72 Q 33 -56 31 -36"
  :won     => "M -20 -72 Q -42 -78 -50 -102 M 20 -72 Q 42 -78 50 -102"
  :lost    => "M -20 -72 Q -50 -68 -34 -92 M 20 -72 Q 52 -68 38 -92"
}

pub view Sulker(outcome: Outcome) {
  <g class="sulker" data-outcome={outcome.name}>
    <path d="M -11 -30 V -16 M 11 -30 V -16" stroke-width="5"/>
    <path
      class="red"
      d="M -18 -20 h 13 v 11 q 7 2 7 9 h -20 Z M 5 -20 h 13 v 11 q 9 2 9 9 h -22 Z"
    />
    <path d={arms(outcome)} stroke-width="15"/>
    <path class="sleeve" d={arms(outcome)} stroke-width="10"/>
    <path class="yellow" d="M -20 -82 H 20 L 31 -28 Q 0 -20 -31 -28 Z"/>
    <path d="M 4 -76 V -25 M 11 -62 h 1 M 12 -50 h 1 M -20 -44 h 12"/>
    <g
      transform={
        if outcome == :won { "translate(0 -106) rotate(-6)" } else { "translate(2 -102) rotate(5)" }
      }
    >
      <path
        class="yellow"
        d="M -33 4 Q -35 -26 -6 -37 Q 33 -30 33 2 Q 32 30 0 30 Q -31 30 -33 4 Z"
      />
      <ellipse class="skin" cx="5" cy="3" rx="23" ry="21"/>
      <path class="ink" d="M -16 -5 Q -8 -21 10 -18 Q 22 -15 26 -6 L 14 -11 L 8 -7 L 2 -12 Z"/>
      <Expression outcome={outcome}/>
    </g>
  </g>
}

view Expression(outcome: Outcome) {
  <path class="blush" d="M -9 11 h 2 M 21 11 h 1"/>
  match outcome {
    :pending => {
      <path d="M -7 1 h 10 M 12 1 h 10 M 2 16 q 5 -5 11 0"/>
      <path d="M 0 3 v 1 M 19 3 v 1" stroke-width="4.5"/>
    }
    :won => {
      <path d="M -6 4 q 4 -6 8 0 M 12 4 q 4 -6 8 0"/>
      <path class="white" d="M 0 10 h 14 q -1 9 -7 9 q -6 0 -7 -9 Z"/>
    }
    :lost => {
      <path d="M -6 -1 l 7 3 l -7 4 M 21 -1 l -7 3 l 7 4"/>
      <path class="ink" d="M 1 18 q 1 -7 6 -7 q 5 0 6 7 Z"/>
    }
  }
}
