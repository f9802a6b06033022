// Phrases that several views share.
import ./odds { Goal }

pub fn goal_text(goal: Goal) -> Text {
  match goal {
    :at_least(lowest) => "{lowest} or more"
    :at_most(highest) => "{highest} or less"
  }
}

pub fn signed(change: Int) -> Text {
  if change < 0 { "−{-change}" } else if change > 0 { "+{change}" } else { "±0" }
}
