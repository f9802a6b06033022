// The errands that are on offer, each with its stakes and its chance.
import icons { Icon }
import ./art/prop { Prop }
import ./calendar { Turn, turn_name }
import ./dice { Color }
import ./errands { Errand }
import ./game
import ./pick
import ./planner
import ./words { goal_text }

pub view ErrandList() {
  <section class="errands" aria-labelledby="errands-title" tabindex="-1">
    <header>
      <h2 id="errands-title" class="step"><span class="step-number">"1"</span>"Pick an errand"</h2>
      <p class="this-turn">"Week {game.week.number}, {turn_name(game.week.turn())}"</p>
    </header>
    for appointment in game.week.open_appointments() {
      <ErrandTile errand={appointment.errand} due={appointment.due}/>
    }
    <h3>"Or waste some bad rolls"</h3>
    for errand in game.week.pastimes() {
      <ErrandTile errand={errand} due={none}/>
    }
  </section>
}

view ErrandTile(errand: Errand, due: Turn?) {
  live is_warned = planner.warnings(game.week).any(it => it.appointment.errand == errand)

  <button
    id="errand-{errand.name}"
    class="plain tile errand"
    class.big={errand.kind == :big}
    aria-pressed={pick.errand == errand}
    on.click={pick.choose(errand)}
  >
    <svg class="comic thumbnail" viewBox="-95 -178 190 190" aria-hidden="true">
      <Prop errand={errand} outcome={:pending}/>
    </svg>
    <span class="about">
      <span class="heading">
        <strong class="title">{errand.title}</strong>
        if due is some(turn) { <Deadline due={turn}/> }
        if @is_warned {
          <Icon
            class="no-refill"
            name={icons.triangle_alert}
            aria-label="Too few turns to reach a refill"
          />
        }
      </span>
      <span class="terms">
        <b>"Roll {goal_text(errand.goal)}. "</b>
        "Cloud −{errand.kind.reward}, or +{errand.kind.risk} if it flops."
      </span>
      if due is not none { <Outlook errand={errand}/> }
    </span>
    <Chance errand={errand} shows_all_three={due is not none}/>
  </button>
}

view Deadline(due: Turn) {
  live turns = due - game.week.turn() + 1

  <span class="tag" class.bad={@turns <= 2} data-tip="Due {turn_name(due)}">
    if @turns == 1 { "Last chance" } else { "{@turns} turns left" }
  </span>
}

// Whether to try now or drain first. It doesn't depend on the dice in the hand.
view Outlook(errand: Errand) {
  live is_ready = game.week.is_ready(errand)

  <span class="outlook" class.ready={@is_ready}>
    match game.week.drained_chance(errand) {
      some(percent) => <b>"{percent}% if you drain first"</b>
      none if @is_ready => "Ready: draining won't help"
      none => "Draining won't help"
    }
  </span>
}

// While dice are being saved for an appointment, what matters is its chance with all three.
view Chance(errand: Errand, shows_all_three: Bool) {
  <span class="odds">
    <strong class="chance">
      if pick.hand.is_empty() { "–" } else { "{game.week.odds(errand, pick.hand).percent()}%" }
    </strong>
    if shows_all_three and pick.hand.size < 3 {
      <span class="all-three">"all 3: {game.week.odds(errand, Color.all).percent()}%"</span>
    }
  </span>
}
