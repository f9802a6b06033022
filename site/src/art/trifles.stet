// The props for the trifles.
import ./furniture { Smoke, Table }
import ./sulker { Outcome }

pub view Toaster(outcome: Outcome) {
  <Table>
    <path
      class={if outcome == :lost { "ink" } else { "tan" }}
      transform={if outcome == :won { "translate(6 -44) rotate(-10)" } else { "" }}
      d="M -20 -34 v -20 q -8 -6 -2 -13 q 22 -12 44 0 q 6 7 -2 13 v 20 Z"
    />
    if outcome == :lost { <g transform="translate(22 -80)"><Smoke/></g> }
    <path class="ink" d="M 40 -36 h 11 v 6 h -11 Z"/>
    <path class="red" d="M -42 0 v -32 q 0 -18 18 -18 h 48 q 18 0 18 18 v 32 Z"/>
    <path class="shine" d="M -32 -22 v -8 q 0 -10 10 -11"/>
    <circle class="white" cx="22" cy="-17" r="6"/>
  </Table>
}

view Sock(x: Int, color: Literal) {
  <g transform="translate({x} -140)">
    <path fill={color} d="M -13 0 h 26 v 46 q 0 9 -8 14 l -19 11 q -18 2 -12 -15 l 13 -11 Z"/>
    <path class="white" d="M -13 0 h 26 v 11 h -26 Z"/>
    <path class="tan" d="M -3 -9 h 6 v 15 h -6 Z"/>
  </g>
}

pub view Socks(outcome: Outcome) {
  <path d="M -74 0 V -146 M 74 0 V -146 M -74 -144 Q 0 -134 74 -144"/>
  <Sock x={-22} color="#e5534f"/>
  if outcome == :won { <Sock x={36} color="#e5534f"/> }
  if outcome == :lost { <Sock x={36} color="#6f9fe8"/> }
  <path class="purple" d="M -34 -34 q 8 -22 28 -4 Z"/>
  <path class="green" d="M -8 -34 q 24 -26 42 0 Z"/>
  <path class="tan" d="M -44 -36 h 88 l -8 36 h -72 Z M -41 -24 h 82 M -38 -12 h 76"/>
}

table frond_angles(outcome: Outcome) -> List<Int> {
  :pending => [-48, 44, -4]
  :won     => [-62, 62, -32, 32, 0]
  :lost    => [-122, 118, 84]
}

pub view Fern(outcome: Outcome) {
  for angle in frond_angles(outcome) {
    <path
      class={if outcome == :lost { "tan" } else { "green" }}
      transform="translate(0 -52) rotate({angle}) scale({if outcome == :won { 1.25 } else { 0.9 }})"
      d="M 0 0 V -22 q -22 -4 -8 -14 q -18 -8 -3 -16 q -12 -10 2 -14 q -4 -12 9 -22 q 13 10 9 22 q 14 4 2 14 q 15 8 -3 16 q 14 10 -8 14 V -68"
    />
  }
  <path class="orange" d="M -27 -44 h 54 l -8 44 h -38 Z M -32 -56 h 64 v 13 h -64 Z"/>
}

pub view Teapot(outcome: Outcome) {
  <Table>
    <path class="teal" d="M -2 -20 q -16 -6 -20 -30 l 9 -2 q 6 14 15 14 Z"/>
    <path d="M 50 -42 q 24 -2 16 18 q -4 9 -14 10" stroke-width="5"/>
    <path class="teal" d="M 8 0 q -16 -14 -10 -34 q 6 -20 28 -20 q 22 0 28 20 q 6 20 -10 34 Z"/>
    <path class="white" d="M 12 -52 q 14 -14 28 0 Z"/>
    <path class="white" d="M -56 -26 h 32 q 0 26 -16 26 q -16 0 -16 -26 Z M -56 -21 q -12 2 2 12"/>
    if outcome == :won {
      <path d="M -46 -34 q -7 -8 0 -15 t 0 -15 M -34 -34 q -7 -8 0 -15 t 0 -15"/>
    }
    if outcome == :lost {
      <path
        class="blue"
        d="M -58 -26 q 18 -12 36 0 q -4 12 -9 4 q -6 14 -12 0 q -8 4 -9 20 v 24 q -5 8 -8 0 Z"
      />
    }
  </Table>
}

pub view Jar(outcome: Outcome) {
  <Table>
    <path fill="#e2f3c9" d="M -22 -66 h 44 l 8 12 v 46 q 0 8 -8 8 h -44 q -8 0 -8 -8 v -46 Z"/>
    <path
      class="green"
      d="M -20 -12 v -34 a 7 7 0 0 1 14 0 v 34 a 7 7 0 0 1 -14 0 Z M 3 -14 l 6 -30 a 7 7 0 0 1 14 3 l -6 30 a 7 7 0 0 1 -14 -3 Z"
    />
    <path
      class="red"
      transform={if outcome == :won { "translate(-18 -28) rotate(22)" } else { "" }}
      d="M -26 -78 h 52 v 13 h -52 Z"
    />
    if outcome == :lost {
      <path d="M -38 -82 q -8 10 0 22 M -47 -86 q -10 14 0 30 M 38 -82 q 8 10 0 22 M 47 -86 q 10 14 0 30"/>
    }
  </Table>
}

pub view Crossword(outcome: Outcome) {
  <Table>
    <g transform="rotate(4)">
      <path class="white" d="M -46 -102 h 88 V -2 h -88 Z"/>
      <path d="M -36 -92 h 68" stroke-width="5"/>
      <path
        stroke-width="1.5"
        d="M -36 -80 h 68 v 68 h -68 Z M -19 -80 v 68 M -2 -80 v 68 M 15 -80 v 68 M -36 -63 h 68 M -36 -46 h 68 M -36 -29 h 68"
      />
      <path
        class="ink"
        d="M -2 -80 h 17 v 17 h -17 Z M -36 -46 h 17 v 17 h -17 Z M 15 -29 h 17 v 17 h -17 Z"
      />
      if outcome == :won {
        <path stroke="#2f9a55" stroke-width="7" d="M -18 -48 l 16 20 l 44 -48"/>
      }
      if outcome == :lost {
        <path
          stroke="#4b83d4"
          stroke-width="4"
          d="M -38 -62 l 66 -12 l -62 30 l 68 -12 l -66 32 l 60 -10"
        />
      }
    </g>
  </Table>
}

pub view FryingPan(outcome: Outcome) {
  <Table>
    <path d="M 30 -16 L 78 -30" stroke-width="8"/>
    <path class="ink" d="M -54 -18 h 88 q -4 18 -18 18 h -52 q -14 0 -18 -18 Z"/>
    match outcome {
      :pending => <path
        class="white"
        d="M -26 -34 q 2 -28 16 -28 q 14 0 16 28 a 16 15 0 0 1 -32 0 Z"
      />
      :won => {
        <path
          class="white"
          d="M -44 -72 q -4 -24 22 -24 q 16 -14 32 2 q 22 8 10 28 q -6 22 -30 14 q -30 4 -34 -20 Z"
        />
        <circle class="yellow" cx="-10" cy="-76" r="13"/>
        <path d="M -24 -40 v 12 M -10 -42 v 16 M 4 -40 v 12"/>
      }
      :lost => {
        <path
          class="blue"
          d="M -54 -18 q 11 -12 22 -4 q 11 -12 22 -2 q 11 -10 22 0 q 14 -6 22 6 Z"
        />
        <path class="white" d="M -50 54 q -8 -12 16 -12 q 20 -10 36 0 q 34 0 24 12 Z"/>
        <path class="yellow" d="M -24 47 a 12 11 0 0 1 24 0 Z"/>
      }
    }
  </Table>
}
