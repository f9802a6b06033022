// What the page does about the link that opened it.
import browser
import ./link { read_link }
import ./new_week { offer_week }
import ./notice_board

pub fn follow_link() {
  match read_link(Window.address()) {
    :absent => return
    :broken => notice_board.post(:broken_link)
    :week(number) => await offer_week(number)
  }

  // Otherwise a reload would follow the link again. A relative address keeps any user name and
  // password, which the browser insists on. The dot stops a path such as "//" from naming a host.
  location = window.location
  window.history.replace_state(none, "", "/." + location.pathname + location.hash)
}
