// What the top of the page says about a damaged save or a broken link.
import icons { Icon }
import ./invitation
import ./save

pub view Notices() {
  if save.shows_notice or invitation.shows_notice {
    <div id="top-notices">
      if save.shows_notice {
        week = save.current.week
        <Notice id="damage-notice" on.dismiss={save.dismiss_notice()}>
          <b>"Your save was damaged. "</b>
          "This is week {week.number}, and {turns_kept(week.turn())}."
        </Notice>
      }
      if invitation.shows_notice {
        <Notice id="link-notice" on.dismiss={invitation.dismiss_notice()}>
          <b>"That link is broken."</b>
        </Notice>
      }
    </div>
  }
}

view Notice(children: view(), on.dismiss, ...div) {
  <div class="notice" ...>
    <Icon name={icons.triangle_alert}/>
    <p role="alert">children()</p>
    <button class="ghost" on.click={on.dismiss()}>"Dismiss"</button>
  </div>
}

fn turns_kept(turns: Int) -> Text {
  match turns {
    0 => "no turn was kept"
    1 => "1 turn was kept"
    else => "{turns} turns were kept"
  }
}
