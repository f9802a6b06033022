// The large panel, which shows the errand that's been picked, or else how the last one went.
import ./art/panel { Panel }
import ./art/sulker { Outcome }
import ./calendar { hour_of, turn_name }
import ./game
import ./week { starting_cloud }

pub view Stage() {
  live is_looking_back = game.errand is none
  live turn = if @is_looking_back { game.week.turn() - 1 } else { game.week.turn() }
  live outcome: Outcome = if not @is_looking_back {
    :pending
  } else if game.week.diary[@turn].is_won() {
    :won
  } else {
    :lost
  }

  <section id="stage" class="stage" aria-label="Now">
    <p class="when">{turn_name(@turn)}</p>
    <Panel
      place={:kitchen}
      hour={hour_of(@turn)}
      outcome={@outcome}
      cloud={game.week.cloud()}
      label="You and your cloud"
    ></Panel>
    <CloudMeter size={game.week.cloud()}/>
  </section>
}

view CloudMeter(size: Int) {
  <div class="meter">
    <strong>"Cloud: {size}%"</strong>
    <div class="gauge" class.swollen={size > starting_cloud}>
      <div style.width="{min(size, 100)}%"></div>
    </div>
  </div>
}
