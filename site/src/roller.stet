// The Roll button, and what it's about to do.
import ./errands { Errand }
import ./game
import ./words { goal_text }

pub view Roller() {
  <section class="roller" aria-label="Roll">
    <button
      id="roll"
      class="plain tile"
      disabled={game.errand is none or game.hand.is_empty()}
      on.click={game.roll()}
    >
      match game.errand {
        none => "Pick an errand"
        some(_) if game.hand.is_empty() => "Pick at least one die"
        some(errand) => "Roll: {errand.title}"
      }
    </button>
    if game.errand is some(errand) and not game.hand.is_empty() { <Forecast errand={errand}/> }
  </section>
}

view Forecast(errand: Errand) {
  live odds = game.week.odds(errand, game.hand)

  <p class="forecast">
    <b>"{@odds.percent()}%: "</b>
    "{goal_text(errand.goal)} in {@odds.wins} of {@odds.throws.with_noun("throw", "throws")}"
  </p>
  for missed in game.week.missed_by(errand) {
    <p class="caution">
      "You'd miss “{missed.title}”, and the cloud would grow by {missed.kind.risk}."
    </p>
  }
}
