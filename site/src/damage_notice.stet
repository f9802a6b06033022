// Tells the player what was kept of a damaged save.
import icons { Icon }
import ./week { Week }

pub view DamageNotice(week: Week, on.dismiss) {
  <div id="damage-notice">
    <Icon name={icons.triangle_alert}/>
    <p role="alert">
      <b>"Your save was damaged. "</b>
      "This is week {week.number}, and {turns_kept(week.turn())}."
    </p>
    <button class="ghost" on.click={on.dismiss()}>"Dismiss"</button>
  </div>
}

fn turns_kept(turns: Int) -> Text {
  match turns {
    0 => "no turn was kept"
    1 => "1 turn was kept"
    else => "{turns} turns were kept"
  }
}
