// The three dice, with the faces that each has left.
import icons { Icon }
import ./dice { Color }
import ./die { Die, Flavor, all_faces }
import ./die_face { DieFace }
import ./game
import ./pick

pub view DiceTray() {
  <section class="tray" aria-labelledby="dice-title">
    <h2 id="dice-title" class="step"><span class="step-number">"2"</span>"Pick your dice"</h2>
    for color in Color.all {
      <DieTile color={color} die={game.week.dice.die(color)}/>
    }
  </section>
}

table flavor_text(flavor: Flavor) -> Str {
  :full     => "Full"
  :sour     => "Sour"
  :middling => "So-so"
  :sweet    => "Sweet"
}

view DieTile(color: Color, die: Die) {
  live is_held = pick.hand.has(color)
  live flavor = die.flavor()
  live is_refilled = die.is_full() and game.week.diary.last()?.throw.face(color) is not none

  <button
    id="die-{color.name}"
    class="plain tile die"
    data-die={color.name}
    aria-pressed={@is_held}
    on.click={pick.toggle(color)}
  >
    <span class="tick">
      if @is_held { <Icon name={icons.check}/> }
    </span>
    <span class="name">
      <strong>{color.label}</strong>
      <span class="tag" class.good={@flavor == :sweet} class.bad={@flavor == :sour}>
        if @is_refilled { "Refilled!" } else { {flavor_text(@flavor)} }
      </span>
      if not die.is_full() {
        <span class="refill">"Refills in {die.left.size.with_noun("roll", "rolls")}"</span>
      }
    </span>
    <span class="faces" class.refilled={@is_refilled}>
      for face in all_faces {
        <DieFace face={face} is_spent={not die.left.has(face)}/>
      }
    </span>
  </button>
}
