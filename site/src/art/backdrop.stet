// The places where errands happen. Each fills a panel of 400 by 300.
import ../calendar { Hour }

pub type Place = kitchen | home | office | hall | street | park

table sky(hour: Hour) -> Literal {
  :morning   => "#ffe3c2"
  :lunchtime => "#c6e8f7"
  :afternoon => "#b4d3f3"
  :evening   => "#9d94cf"
}

pub view Backdrop(place: Place, hour: Hour) {
  <g class="backdrop">
    match place {
      :kitchen => {
        <Room wall="#d9efe4" floor="#e9c9a0" hour={hour}/>
        <path d="M 0 160 H 400 M 0 188 H 400 M 0 216 H 400"/>
        for column in 1..14 { <path d="M {column * 30} 160 V 244"/> }
      }
      :home => {
        <Room wall="#fbe0d4" floor="#d9b48f" hour={hour}/>
        <path fill="#f0b3a6" d="M 252 22 h 24 q 0 60 -24 98 Z M 368 22 h -24 q 0 60 24 98 Z"/>
        <ellipse fill="#f3d9b1" cx="220" cy="272" rx="165" ry="19"/>
      }
      :office => {
        <Room wall="#e4e7f3" floor="#b9c2d6" hour={hour}/>
        <path fill="#d0d6ea" d="M -4 180 H 404 V 244 H -4 Z"/>
      }
      :hall => <Hall/>
      :street => {
        <Outdoors ground="#d8d4d0" hour={hour}/>
        <Houses/>
      }
      :park => {
        <Outdoors ground="#bfdf9c" hour={hour}/>
        <path
          fill="#a9d3a0"
          d="M -4 244 V 205 q 30 -35 62 -5 q 50 -25 90 15 q 60 -40 120 0 q 70 -65 136 -20 V 244 Z"
        />
      }
    }
  </g>
}

view Room(wall: Literal, floor: Literal, hour: Hour) {
  <rect x="-4" y="-4" width="408" height="308" fill={wall}/>
  <rect x="-4" y="244" width="408" height="60" fill={floor}/>
  <rect x="262" y="26" width="96" height="84" fill={sky(hour)}/>
  <SunOrMoon hour={hour}/>
  <path d="M 310 26 V 110 M 262 68 H 358"/>
}

view Outdoors(ground: Literal, hour: Hour) {
  <rect x="-4" y="-4" width="408" height="308" fill={sky(hour)}/>
  <SunOrMoon hour={hour}/>
  <rect x="-4" y="244" width="408" height="60" fill={ground}/>
}

view SunOrMoon(hour: Hour) {
  match hour {
    :morning => <circle cx="284" cy="90" r="12" fill="#ffd45e"/>
    :lunchtime => <circle cx="292" cy="47" r="12" fill="#ffe97a"/>
    :afternoon => <circle cx="336" cy="86" r="12" fill="#ffd45e"/>
    :evening => <path d="M 334 34 a 13 13 0 1 0 12 18 a 12 12 0 0 1 -12 -18 Z" fill="#fff7cf"/>
  }
}

view Houses() {
  <path fill="#ecd5cb" d="M -4 244 V 150 l 40 -28 l 40 28 V 244 Z M 176 244 V 146 h 84 V 244 Z"/>
  <path fill="#d9dbea" d="M 76 244 V 168 h 100 V 244 Z M 260 244 V 160 l 72 -30 l 72 30 V 244 Z"/>
  for x in [14, 44, 190, 228, 286, 324, 362] {
    <rect x={x} y="172" width="16" height="22" fill="#fff7df"/>
  }
}

view Hall() {
  <rect x="-4" y="-4" width="408" height="308" fill="#c9789a"/>
  for fold in 1..12 { <path d="M {fold * 34} 0 q 8 120 0 244"/> }
  <rect x="-4" y="244" width="408" height="60" fill="#d9a873"/>
  <path d="M 190 -4 h 60 L 385 268 q -170 40 -340 0 Z" fill="#fff7cf" opacity="0.6" stroke="none"/>
}
