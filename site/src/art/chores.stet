// The props for the chores.
import ./furniture { Table }
import ./sulker { Outcome }

pub view Tooth(outcome: Outcome) {
  <Table>
    <path
      class="white"
      d="M -8 -88 q -44 -18 -40 24 q 2 16 8 26 q 2 38 14 38 q 10 -2 12 -24 q 6 -10 12 0 q 2 22 12 24 q 12 0 14 -38 q 6 -10 8 -26 q 4 -42 -40 -24 Z"
    />
    <path d="M -22 -62 v 1 M 4 -62 v 1" stroke-width="5"/>
    <path d={if outcome == :lost { "M -17 -44 q 8 -9 16 0" } else { "M -17 -50 q 8 9 16 0" }}/>
    if outcome == :lost {
      <path class="gray" d="M 12 -82 h 12 v 11 h -12 Z M -38 -80 h 10 v 9 h -10 Z"/>
    }
    <path class="white" d="M 52 -92 h -10 v 24 h 10 Z M 42 -84 h 10 M 42 -76 h 10"/>
    <rect class="teal" x="52" y="-96" width="9" height="96" rx="4"/>
  </Table>
}

pub view Barber(outcome: Outcome) {
  <rect class="white" x="36" y="-136" width="30" height="124"/>
  for stripe in 0..4 {
    <path class="red" d="M 36 {stripe * 30 - 118} l 30 -16 v 13 l -30 16 Z"/>
  }
  <path class="blue" d="M 32 -136 a 19 17 0 0 1 38 0 Z M 30 -12 h 42 v 12 h -42 Z"/>
  <g transform="translate(-30 -84) rotate(-24)">
    <path class="gray" d="M -10 24 L 20 -54 q 6 34 -22 78 Z"/>
    <path class="gray" d="M 12 24 L -20 -54 q -6 34 24 78 Z"/>
    <circle class="orange" cx="-14" cy="34" r="12"/>
    <circle class="orange" cx="16" cy="34" r="12"/>
    <path d="M -14 34 v 1 M 16 34 v 1" stroke-width="10"/>
  </g>
  if outcome == :won { <path d="M -56 0 q 6 -8 12 0 M -26 4 q 4 -9 12 -3"/> }
  if outcome == :lost {
    <path class="ink" d="M -74 4 q 4 -22 22 -16 l 4 -14 l 10 12 l 14 -14 l 2 16 q 24 -4 28 16 Z"/>
  }
}

pub view Mailbox(outcome: Outcome) {
  <path class="blue" d="M 0 0 V -104 a 38 34 0 0 1 76 0 V 0 h -10 v -14 h -56 v 14 Z"/>
  <path class="ink" d="M 14 -104 h 48 v 12 h -48 Z"/>
  <path class="white" d="M 20 -70 h 36 v 24 h -36 Z l 18 14 l 18 -14"/>
  match outcome {
    :pending => <path class="tan" d="M -72 -48 h 58 V 0 h -58 Z M -43 -48 V 0 M -72 -24 h 58"/>
    :won => <path class="tan" d="M 22 -96 l -22 -22 l 22 -20 l 36 42 Z M 11 -128 l 30 32"/>
    :lost => <path
      class="tan"
      d="M -84 4 q 0 -10 14 -12 l 4 -22 q 22 12 42 -2 l 6 24 q 14 2 12 12 Z M -44 -25 q -6 14 2 29"
    />
  }
}

pub view Bookcase(outcome: Outcome) {
  match outcome {
    :pending => {
      <path
        class="tan"
        d="M -70 -12 h 130 v 12 h -130 Z M -58 -24 h 130 v 12 h -130 Z M 20 -24 l 44 -116 l 12 5 l -42 111 Z"
      />
      <path class="white" d="M -52 -24 l 4 -62 h 50 l -2 62 Z"/>
      <path d="M -33 -66 q 0 -10 9 -10 q 16 4 0 18 v 6 m 0 11 v 1" stroke-width="4"/>
    }
    :won => <Shelves/>
    :lost => <g transform="translate(-22 0) skewX(-38) scale(1 0.55)"><Shelves/></g>
  }
}

view Shelves() {
  <path class="tan" d="M -50 -150 h 100 V 0 h -100 Z"/>
  for top in [-142, -95, -48] {
    <rect class="brown" x="-42" y={top} width="84" height="40"/>
    <rect class="red" x={top / 4} y={top + 10} width="12" height="30"/>
    <rect class="teal" x={top / 4 + 12} y={top + 6} width="13" height="34"/>
    <rect class="yellow" x={top / 4 + 25} y={top + 14} width="11" height="26"/>
  }
}

pub view Cat(outcome: Outcome) {
  <Table>
    <path class="orange" d="M 24 -10 q 30 0 22 -44 q 4 -14 12 -2 q 10 56 -34 56 Z"/>
    <path
      class="orange"
      d={
        if outcome == :lost {
          "M -34 0 V -50 l 22 -22 l 6 12 l 16 -14 l 2 18 l 20 -6 l -6 18 l 16 6 l -10 12 L 36 0 Z"
        } else {
          "M -34 0 q -6 -56 22 -60 q 46 6 46 60 Z"
        }
      }
    />
    <path
      class="orange"
      d="M -46 -70 l -2 -32 l 20 12 q 8 -2 16 0 l 20 -12 l -2 32 q 2 26 -26 26 q -28 0 -26 -26 Z"
    />
    <path d="M -39 -76 l 13 4 M -3 -76 l -13 4 M -42 -62 l -16 -2 M -42 -57 l -15 5 M 0 -62 l 16 -2 M 0 -57 l 15 5 M -16 0 v -20"/>
    <path d="M -31 -70 v 1 M -11 -70 v 1" stroke-width="4.5"/>
    if outcome == :lost {
      <ellipse class="red" cx="-21" cy="-56" rx="7" ry="6"/>
    } else {
      <path d="M -28 -56 l 7 -5 l 7 5"/>
    }
  </Table>
}

pub view Paperwork(outcome: Outcome) {
  live sheets = match outcome {
    :pending => 6
    :won => 2
    :lost => 11
  }

  <Table>
    for sheet in 0..@sheets {
      <rect class="white" x={sheet * 7 % 11 - 62} y={-10 - sheet * 10} width="64" height="10"/>
    }
    <rect class="gray" x="22" y="-54" width="40" height="54" rx="5"/>
    <rect
      class={if outcome == :lost { "red" } else { "green" }}
      x="28"
      y="-48"
      width="28"
      height="13"
    />
    <path stroke-width="6" stroke-dasharray="0 11" d="M 31 -24 h 24 M 31 -12 h 24"/>
    if outcome == :won {
      for coin in 0..5 {
        <rect class="yellow" x={coin % 2 * 4 - 44} y={-29 - coin * 9} width="32" height="9" rx="4"/>
      }
    }
  </Table>
}
