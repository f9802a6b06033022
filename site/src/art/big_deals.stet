// The props for the big deals.
import ./furniture { Note, Person, Table }
import ./sulker { Outcome }

pub view Interviewer(outcome: Outcome) {
  <g transform="translate(8 -62)">
    <Person coat="#56618f" skin="#b9794f" hair="#d9dce6" outcome={outcome}/>
    <path class="red" d="M 0 -32 l 5 8 l -5 20 l -5 -20 Z"/>
  </g>
  <path class="brown" d="M -68 -54 h 136 V 0 h -136 Z"/>
  <rect class="tan" x="-78" y="-64" width="156" height="11" rx="3"/>
  <path
    class="white"
    d="M -26 -40 h 52 v 18 h -52 Z M -16 -31 h 32 M -66 -64 l 4 -36 h 30 l -3 36 Z"
  />
  if outcome == :won {
    <path stroke="#2f9a55" stroke-width="4" d="M -57 -82 l 6 7 l 11 -16"/>
  }
  if outcome == :lost {
    <path stroke="#e5534f" stroke-width="4" d="M -56 -90 l 14 17 m 1 -17 l -16 17"/>
  }
}

pub view Car(outcome: Outcome) {
  <g transform={if outcome == :lost { "rotate(10 82 0)" } else { "" }}>
    <path d="M 82 0 V -140" stroke-width="6"/>
    <path class="yellow" d="M 74 -140 l -4 -22 l 12 -10 l 12 10 l -4 22 Z"/>
  </g>
  <g transform={if outcome == :lost { "translate(8 -12) rotate(-11)" } else { "translate(-8 0)" }}>
    <path class="white" d="M -24 -114 h 26 v 26 h -26 Z"/>
    <path
      stroke={if outcome == :won { "#2f9a55" } else { "#e5534f" }}
      stroke-width="4"
      d={if outcome == :won { "M -18 -101 l 5 6 l 9 -13" } else { "M -15 -108 v 14 h 10" }}
    />
    <path class="teal" d="M -76 -16 q -4 -34 18 -38 q 8 -36 46 -36 q 36 0 48 36 q 42 2 40 38 Z"/>
    <path class="white" d="M -46 -54 q 6 -24 30 -26 v 26 Z M -8 -80 q 24 2 32 26 h -32 Z"/>
    for x in [-42, 42] {
      <circle class="ink" cx={x} cy="-15" r="15"/>
      <circle class="gray" cx={x} cy="-15" r="7"/>
    }
  </g>
}

pub view Date(outcome: Outcome) {
  <g transform="translate(26 -56)">
    <Person coat="#46b3ac" skin="#e0a878" hair="#7a3b2e" outcome={outcome}/>
  </g>
  <path
    class="white"
    d="M -66 -56 h 132 l 8 52 q -12 8 -24 0 q -12 8 -25 0 q -12 8 -25 0 q -13 8 -25 0 q -13 8 -25 0 q -12 8 -24 0 Z"
  />
  <path class="red" d="M -42 -56 v -32 h 10 v 32 Z"/>
  if outcome == :lost {
    <path d="M -37 -92 q -8 -8 0 -15 t 0 -15"/>
  } else {
    <path class="yellow" d="M -37 -91 q -12 -6 0 -22 q 12 16 0 22 Z"/>
  }
  if outcome == :won {
    <path class="red" d="M -22 -128 q -24 -16 -14 -27 q 8 -6 14 4 q 6 -10 14 -4 q 10 11 -14 27 Z"/>
  }
}

pub view Microphone(outcome: Outcome) {
  <g transform="translate(2 -50) scale(0.8)">
    <Person coat="#fffdf6" skin="#8d5a3b" hair="#2b2a3d" outcome={outcome}/>
  </g>
  <g transform="translate(54 -50) scale(0.8)">
    <Person coat="#56618f" skin="#fbd3b0" hair="#e3b573" outcome={outcome}/>
  </g>
  <path class="white" d="M -32 -50 h 122 V 0 h -122 Z"/>
  <path class="pink" d="M -32 -50 q 30 36 61 0 q 30 36 61 0 Z"/>
  <path d="M -80 2 h 36 M -62 2 V -84 l -14 -14" stroke-width="4"/>
  <circle class="gray" cx="-81" cy="-103" r="10"/>
  if outcome == :lost {
    <path d="M -76 -122 l 8 -8 l -6 -4 l 10 -12 M -64 -110 l 10 -2 l -2 -7 l 14 -4"/>
  }
}

pub view Trumpet(outcome: Outcome) {
  <path d="M -22 0 L 0 -22 L 22 0 M 0 -22 V -70" stroke-width="4"/>
  <g transform="translate(0 -88) rotate({if outcome == :lost { 10 } else { -12 }})">
    <rect x="-44" y="0" width="62" height="22" rx="11" stroke-width="9"/>
    <rect class="sleeve" x="-44" y="0" width="62" height="22" rx="11" stroke-width="4"/>
    <path
      class="yellow"
      d="M -76 -8 l 10 4 h 84 q 30 0 44 -24 v 56 q -14 -24 -44 -24 h -84 l -10 4 Z"
    />
    for x in [-28, -16, -4] {
      <path class="yellow" d="M {x} -14 h 7 v 40 h -7 Z m 0 -5 h 7"/>
    }
  </g>
  if outcome == :won {
    <Note x={20} y={-134}/>
    <Note x={58} y={-146}/>
  }
  if outcome == :lost {
    <circle class="blue" cx="76" cy="-88" r="22" fill-opacity="0.7"/>
    <circle class="blue" cx="62" cy="-132" r="10" fill-opacity="0.7"/>
  }
}

pub view Cake(outcome: Outcome) {
  <Table>
    if outcome == :lost {
      <path
        class="pink"
        d="M -66 0 q 2 -22 26 -22 q 4 -22 30 -18 q 20 -14 34 10 q 38 0 40 30 v 24 q -6 10 -11 0 v -14 q -8 -8 -14 -10 Z"
      />
      <circle class="red" cx="-84" cy="46" r="7"/>
    } else {
      for tier in 0..3 {
        <g transform="translate(0 {tier * -28})">
          <rect class="pink" x={tier * 14 - 50} y="-28" width={100 - tier * 28} height="28" rx="5"/>
          <path
            stroke="white"
            stroke-width="6"
            stroke-dasharray="0 12"
            d="M {tier * 14 - 42} -18 h {86 - tier * 28}"
          />
        </g>
      }
      <circle class="red" cy="-91" r="7"/>
    }
    if outcome == :won {
      <path class="blue" d="M 38 -14 l -8 40 l 14 -8 l 14 8 l -8 -40 Z"/>
      <circle class="yellow" cx="44" cy="-20" r="15"/>
      <path d="M 40 -24 l 5 -4 v 16"/>
    }
  </Table>
}
