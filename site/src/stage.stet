// The large panel, which shows the errand that's been picked, or else how the last one went.
import ./calendar { turn_name }
import ./errands { Errand }
import ./frame { Frame, PastFrame, ThrownDice }
import ./game
import ./pick
import ./week { Week, starting_cloud }

pub view Stage() {
  live turn = game.week.turn()

  <section id="stage" class="stage" aria-label="Now" aria-live="polite">
    if pick.errand is some(errand) {
      <p class="when">{turn_name(@turn)}</p>
      <Frame errand={errand} turn={@turn} outcome={:pending} cloud={game.week.cloud()}>
        <p class="briefing">{briefing(game.week, errand)}</p>
      </Frame>
    } else {
      <p class="when">{turn_name(@turn - 1)}</p>
      <PastFrame week={game.week} turn={@turn - 1}/>
    }
    if game.tumble is some(tumble) {
      <div class="tumble" class.landed={tumble.has_landed} aria-hidden="true">
        <ThrownDice throw={tumble.showing}/>
      </div>
    }
    <CloudMeter size={game.week.cloud()}/>
  </section>
}

fn briefing(week: Week, errand: Errand) -> Text {
  if week.open_appointments().first_where(it => it.errand == errand) is some(appointment) {
    return "{errand.kind.label}: one try, by {turn_name(appointment.due)} at the latest."
  }

  advice = if errand.kind == :sulk {
    "for once, you want to roll low"
  } else {
    "little to lose, so a good place for bad rolls"
  }

  "{errand.kind.label}: {advice}."
}

view CloudMeter(size: Int) {
  <div class="meter">
    <strong>"Cloud: {size}%"</strong>
    <div class="gauge" class.swollen={size > starting_cloud}>
      <div style.width="{min(size, 100)}%"></div>
    </div>
  </div>
}
