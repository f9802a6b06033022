// The props for the sulks.
import ./furniture { Note, Person, Table }
import ./sulker { Outcome }

pub view Bench(outcome: Outcome) {
  <path d="M -58 0 V -84 M 58 0 V -84" stroke-width="6"/>
  <path
    class="teal"
    d="M -74 -88 h 148 v 14 h -148 Z M -74 -68 h 148 v 14 h -148 Z M -78 -40 h 156 v 11 h -156 Z"
  />
  <path class="white" d="M 28 -64 l -8 -20 l 14 4 l 12 -8 l -2 24 Z"/>
  <path class="pink" d="M 14 -65 h 46 v 25 h -46 Z"/>
  if outcome == :won {
    for x in [-54, -22, 30] {
      <path class="white" d="M {x} 6 l -4 -11 l 9 -7 l 6 4 l 8 -1 l 2 11 l -9 5 Z"/>
    }
  }
  if outcome == :lost {
    <path class="tan" d="M -62 6 V -30 h 30 q 26 2 26 28 q 12 -4 12 -18 q 10 22 -10 26 Z"/>
    <path class="tan" d="M -42 -28 h -30 q -12 -10 0 -16 q 4 -16 20 -16 q 20 2 10 32 Z"/>
    <path class="brown" d="M -48 -58 q 18 0 14 26 q -14 0 -14 -26 Z"/>
    <path d="M -59 -47 v 1 M -77 -39 h 1" stroke-width="5"/>
  }
}

pub view Chessboard(outcome: Outcome) {
  <Table>
    <g transform="translate(36 0) scale(0.85)">
      <Person coat="#f7a8bb" skin="#fbd3b0" hair="#f39a45" outcome={outcome}/>
    </g>
    <path class="white" d="M -66 -9 h 80 v 9 h -80 Z"/>
    <path class="ink" d="M -50 -9 h 16 v 9 h -16 Z M -18 -9 h 16 v 9 h -16 Z"/>
    <path class="ink" d="M -12 -9 l 5 -17 a 7 7 0 1 1 8 0 l 5 17 Z"/>
    <path
      class="white"
      transform={
        if outcome == :won { "translate(-26 -19) rotate(-84)" } else { "translate(-42 -9)" }
      }
      d="M -11 0 l 6 -26 l -6 -14 h 22 l -6 14 l 6 26 Z M 0 -40 v -13 M -5 -48 h 10"
    />
  </Table>
}

pub view Typewriter(outcome: Outcome) {
  <Table>
    <path
      class="white"
      d="M -28 -40 V {if outcome == :pending { -76 } else { -112 }} h 56 V -40 Z"
    />
    if outcome == :won {
      <path
        stroke-width="2"
        d="M -18 -100 h 34 M -18 -90 h 24 M -18 -80 h 36 M -18 -70 h 18 M -18 -60 h 30"
      />
    }
    if outcome == :lost {
      <circle class="yellow" cy="-82" r="17"/>
      <path d="M -6 -88 v 3 M 6 -88 v 3 M -8 -78 q 8 9 16 0"/>
    }
    <rect class="ink" x="-48" y="-48" width="96" height="10" rx="5"/>
    <path class="purple" d="M -38 -38 h 76 l 12 38 h -100 Z"/>
    <path
      stroke="white"
      stroke-width="6"
      stroke-dasharray="0 11"
      d="M -27 -24 h 56 M -33 -12 h 68"
    />
  </Table>
}

pub view Duck(outcome: Outcome) {
  <ellipse class="blue" cy="-8" rx="88" ry="22"/>
  <path
    class="orange"
    d={
      if outcome == :pending {
        "M -44 -86 l -24 8 l 24 6 Z"
      } else {
        "M -44 -86 l -26 -4 l 20 11 l -17 9 l 23 -2 Z"
      }
    }
  />
  <path class="white" d="M -34 -60 q -26 48 22 52 h 24 q 42 -6 44 -54 q -26 20 -66 4 Z"/>
  <circle class="green" cx="-26" cy="-82" r="22"/>
  <path d="M -12 -40 q 16 22 42 -2 M -62 0 h 22 M 34 2 h 24"/>
  <path d="M -33 -86 v 1" stroke-width="5"/>
  if outcome == :lost { <path d="M -41 -96 l 15 3"/> }
}

pub view Gramophone(outcome: Outcome) {
  <Table>
    <path class="brown" d="M -32 -26 h 76 V 0 h -76 Z"/>
    <path d="M -24 -30 h 46 M 44 -14 h 12 v 8 h 6" stroke-width="4"/>
    <path class="orange" d="M 38 -26 q 8 -40 -26 -54 l -38 -34 l -20 62 l 50 -10 q 26 6 26 36 Z"/>
    <ellipse class="yellow" transform="translate(-36 -83) rotate(18)" rx="13" ry="33"/>
    if outcome != :pending { <Note x={-72} y={-52}/> }
    if outcome == :lost {
      <Note x={28} y={-92}/>
      <Note x={58} y={-68}/>
    }
  </Table>
}

pub view Sofa(outcome: Outcome) {
  <path d="M -66 0 v -10 M 66 0 v -10" stroke-width="7"/>
  <rect class="teal" x="-70" y="-98" width="140" height="70" rx="20"/>
  <path d="M -30 -74 h 1 M 30 -74 h 1" stroke-width="5"/>
  <path
    class="teal"
    d={
      if outcome == :won {
        "M -62 -48 q 62 36 124 0 v 38 h -124 Z"
      } else {
        "M -62 -46 q 62 -10 124 0 v 36 h -124 Z"
      }
    }
  />
  <rect class="teal" x="-86" y="-66" width="28" height="56" rx="12"/>
  <rect class="teal" x="58" y="-66" width="28" height="56" rx="12"/>
  if outcome == :lost {
    for (x, y) in [(-34, -116), (2, -134), (36, -114)] key x {
      <circle class="yellow" cx={x} cy={y} r="10"/>
    }
  }
}
