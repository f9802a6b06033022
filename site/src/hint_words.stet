// Says why a hint picked what it did.
import ./dice { Color }
import ./hint { Hint }
import ./week { Week }

pub fn explain(week: Week, given: Hint?) -> Text {
  hint = given else return "No deadline is left, so roll whatever you like."
  title = "“{hint.errand.title}”"
  match hint.reason {
    :due_now => "{title} is due on this turn, so try it with all three dice."
    :ready => "{title} is ready, since draining won't help, so try it with all three dice."
    :drain(next) => {
      "Drain {names(hint.hand)} on {title}, to use up low faces before “{next.errand.title}”"
        + "{about_the_rest(week, hint.hand)}."
    }
    :pass(next) => {
      "No die is worth draining for “{next.errand.title}”, so spend the turn on {title} with "
        + "{names(hint.hand)}, as no die averages lower."
    }
  }
}

// A die with a low face is only left out for want of time.
fn about_the_rest(week: Week, drained: [Color]) -> Text {
  stuck = Color.all.filter(color => not drained.has(color) and week.dice.die(color).has_low_face())
  if stuck.is_empty() { "" } else { " ({names(stuck)} can't refill in time)" }
}

fn names(hand: [Color]) -> Text {
  if hand.size == 3 { "all three dice" } else { hand.map(color => color.label).join(" and ") }
}
