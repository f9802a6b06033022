// Things that several errands' pictures share. Like every prop, each stands on the origin.
import ./sulker { Outcome }

// `children` stand on top.
pub view Table(children: view()) {
  <path class="brown" d="M -58 -44 h 9 V 0 h -9 Z M 49 -44 h 9 V 0 h -9 Z"/>
  <rect class="tan" x="-72" y="-54" width="144" height="11" rx="3"/>
  <g transform="translate(0 -54)">children()</g>
}

// Somebody else, from the waist up, who faces the hero.
pub view Person(coat: Literal, skin: Literal, hair: Literal, outcome: Outcome) {
  <path fill={coat} d="M -28 0 V -22 q 0 -22 22 -24 h 12 q 22 2 22 24 V 0 Z"/>
  <path class="white" d="M -10 -45 L 0 -30 L 10 -45 Z"/>
  <circle fill={skin} cy="-66" r="23"/>
  <path fill={hair} d="M -23 -70 q -2 -26 24 -25 q 28 2 23 36 q -10 -6 -12 -20 q -16 8 -35 9 Z"/>
  <path d="M -13 -64 v 1 M 3 -64 v 1" stroke-width="4.5"/>
  match outcome {
    :pending => <path d="M -10 -53 h 10"/>
    :won => <path class="white" d="M -12 -56 h 14 q -1 8 -7 8 q -6 0 -7 -8 Z"/>
    :lost => <path d="M -11 -51 q 6 -6 12 0 M -18 -70 l 8 2 M 8 -71 l -8 3"/>
  }
}

pub view Smoke() {
  <path class="gray" d="M -14 0 a 10 10 0 0 1 -2 -19 a 13 13 0 0 1 25 -5 a 12 12 0 0 1 5 24 Z"/>
}

pub view Sparkles() {
  <path
    class="white"
    stroke-width="2"
    d="M -78 -150 q 2 10 10 12 q -8 2 -10 12 q -2 -10 -10 -12 q 8 -2 10 -12 Z M 82 -128 q 1 7 8 9 q -7 2 -8 9 q -1 -7 -8 -9 q 7 -2 8 -9 Z"
  />
}

pub view Note(x: Int, y: Int) {
  <path class="ink" d="M {x} {y} a 5 4 0 1 1 -1 -2 v -18 q 3 6 9 7 q -6 -1 -9 -4"/>
}

const rainbow: List<Literal> = ["#e5534f", "#f39a45", "#ffc933", "#63b35d", "#6f9fe8"]

pub view Rainbow(bands: Int) {
  for band in 0..bands {
    radius = 94 - band * 12
    <path
      class="band"
      d="M {-radius} -28 v -40 a {radius} {radius} 0 0 1 {2 * radius} 0 v 40"
      stroke={rainbow[band]}
      stroke-width="12.5"
      stroke-linecap="butt"
    />
  }
}
