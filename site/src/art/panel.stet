// One panel of the comic.
import ../calendar { Hour }
import ./backdrop { Backdrop, Place }
import ./cloud { Cloud }
import ./sulker { Outcome, Sulker }

// `children` stand on the floor, to the right of the hero.
pub view Panel(
  place: Place,
  hour: Hour,
  outcome: Outcome,
  cloud: Int,
  label: Str,
  children: view(),
) {
  <svg
    class="comic"
    viewBox="0 0 400 300"
    preserveAspectRatio="xMidYMid slice"
    role="img"
    aria-label={label}
  >
    <Backdrop place={place} hour={hour}/>
    if cloud > 0 {
      <ellipse class="puddle" cx="118" cy="274" rx={30 + min(cloud, 150) / 3} ry="9"/>
    }
    <g transform="translate(290 272)">children()</g>
    <g transform="translate(116 76)"><Cloud size={cloud} outcome={outcome} ground={192}/></g>
    <g transform="translate(116 274)"><Sulker outcome={outcome}/></g>
  </svg>
}
