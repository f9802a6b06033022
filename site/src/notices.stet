// Whatever the page has to tell the player. It's at the top, since Hint and Roll are at the foot.
import browser
import icons { Icon }
import notices
import ./notice_board { dismiss, shows }
import ./save

pub view Notices() {
  // A reload puts the page back where it was, which may leave Roll on top of the notice.
  task show_damage {
    run while shows(:damaged_save)

    if document.ready_state != :complete { await Window.wait_for(["load"]) }
    _ = await Window.next_frame()
    Window.scroll_into_view("title")
  }

  <div id="top-notices">
    if shows(:damaged_save) {
      week = save.current.week
      <Notice id="damage-notice" on.dismiss={dismiss(:damaged_save)}>
        <p role="alert">
          <b>"Your save was damaged. "</b>
          "This is week {week.number}, and {turns_kept(week.turn())}."
        </p>
      </Notice>
    }
    if shows(:broken_link) {
      <Notice id="link-notice" class="compact" on.dismiss={dismiss(:broken_link)}>
        <p role="alert"><b>"That link is broken."</b></p>
      </Notice>
    }
    if shows(:diary_kept) {
      <Notice id="outdated-notice" on.dismiss={dismiss(:diary_kept)}>
        <p role="alert">"Another tab has moved the week on, so its diary has been kept."</p>
      </Notice>
    }

    // Stet's own, such as that a save failed, would otherwise go at the foot of the window.
    <notices.Notices show={StetNotice}/>
    <notices.Notices status show={StetNotice}/>
  </div>
}

// Stet wraps this in an alert. That a save failed takes two lines on a phone, which is more than a
// compact notice has room for.
view StetNotice(notice: notices.Notice) {
  <Notice class="compact replaces-tagline" on.dismiss={notice.choose(:dismiss)}>
    <p>{notice.text}</p>
  </Notice>
}

// One that may greet a first visit has the class `compact`, which makes it smaller on a phone.
view Notice(children: view(), on.dismiss, ...div) {
  <div class="notice" ...>
    <Icon name={icons.triangle_alert}/>
    children()
    <button class="ghost" on.click={on.dismiss()}>"Dismiss"</button>
  </div>
}

fn turns_kept(turns: Int) -> Text {
  match turns {
    0 => "no turn was kept"
    1 => "1 turn was kept"
    else => "{turns} turns were kept"
  }
}
