// The keyboard's shortcuts.
import widgets/shortcuts { Command }
import ./dice { Color }
import ./game
import ./pick
import ./turn

pub type Action = next_errand | toggle(Color) | hint | roll

pub const commands: List<Command<Action>> = [
  Command { id: :next_errand, label: "Pick the next errand", keys: "e" },
  Command { id: :toggle(:cherry), label: "Pick up or put down Cherry", keys: "1" },
  Command { id: :toggle(:pear), label: "Pick up or put down Pear", keys: "2" },
  Command { id: :toggle(:plum), label: "Pick up or put down Plum", keys: "3" },
  Command { id: :hint, label: "Give a hint", keys: "h" },
  Command { id: :roll, label: "Roll", keys: "r" },
]

pub fn run(wanted: Action) {
  if game.week.is_over() { return }
  match wanted {
    :next_errand => choose_next_errand()
    :toggle(color) => pick.toggle(color)
    :hint => pick.give_hint()
    :roll => turn.play()
  }
}

fn choose_next_errand() {
  errands = game.week.open_appointments().map(it => it.errand) + game.week.pastimes()
  current = errands.find_where(errand => pick.errand == errand) else -1
  next = errands[(current + 1) % errands.size]
  pick.choose(next)
  if game.tumble is none { Window.scroll_into_view("errand-{next.name}") }
}
