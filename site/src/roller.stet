// The Hint and Roll buttons, and what a roll is about to do.
import icons { Icon }
import ./errands { Errand }
import ./game
import ./odds { Goal, highest_total, spread }
import ./pick
import ./turn
import ./words { goal_text }

pub view Roller() {
  <section class="roller" aria-label="Roll">
    <div class="buttons">
      // A button that was really disabled would drop the keyboard's focus after every roll.
      <button
        id="hint"
        class="plain tile"
        aria-disabled={game.tumble is not none}
        on.click={pick.give_hint()}
      >
        <Icon name={icons.lightbulb}/>"Hint"
      </button>
      <button id="roll" class="plain tile" aria-disabled={not turn.can_play} on.click={turn.play()}>
        match pick.errand {
          _ if game.tumble is not none => "Rolling…"
          none => "Pick an errand"
          some(_) if pick.hand.is_empty() => "Pick at least one die"
          some(errand) => "Roll: {errand.title}"
        }
      </button>
    </div>
    <p id="hint-sentence" class.given={pick.hint_sentence is not none} role="status">
      {pick.hint_sentence else ""}
    </p>
    if pick.errand is some(errand) and not pick.hand.is_empty() { <Forecast errand={errand}/> }
  </section>
}

view Forecast(errand: Errand) {
  live odds = game.week.odds(errand, pick.hand)

  for missed in game.week.missed_by(errand) {
    <p class="caution">
      "You'd miss “{missed.title}”, and the cloud would grow by {missed.kind.risk}."
    </p>
  }
  if errand.kind is :big | :chore and @odds.wins == 0 {
    <p class="caution">"These dice can't make it, and you only get one try."</p>
  }
  <Spread goal={errand.goal}/>
  <p class="forecast">
    <b>"{@odds.percent()}%: "</b>
    "{goal_text(errand.goal)} in {@odds.wins} of {@odds.throws.with_noun("throw", "throws")}"
  </p>
}

const bar_step = 20
const tallest_bar = 44

// A bar for each total that the hand can make. The colored ones meet the goal.
view Spread(goal: Goal) {
  live counts = spread(game.week.dice, pick.hand)
  live most = @counts.max() else 1

  <svg
    class="spread"
    viewBox="0 0 {highest_total * bar_step} {tallest_bar + 15}"
    role="img"
    aria-label="How often each total comes up"
  >
    for total in 1..=highest_total {
      height = (@counts[total] * tallest_bar).ceil_div(@most)
      <g
        class.wins={goal.is_met(total)}
        transform="translate({(total - 1) * bar_step} {tallest_bar})"
      >
        if height > 0 {
          <rect data-total={total} x="2" y={-height} width={bar_step - 4} height={height} rx="2"/>
        }
        <path d="M 0 1.5 h {bar_step}"/>
        <text x={bar_step / 2} y="14">"{total}"</text>
      </g>
    }
  </svg>
}
