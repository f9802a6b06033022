// Phrases that several views share.
import ./odds { Goal }
import ./week { starting_cloud }

pub fn goal_text(goal: Goal) -> Text {
  match goal {
    :at_least(lowest) => "{lowest} or more"
    :at_most(highest) => "{highest} or less"
  }
}

pub fn signed(change: Int) -> Text {
  if change < 0 { "−{-change}" } else if change > 0 { "+{change}" } else { "±0" }
}

// Says what became of a cloud that is now `size`.
pub fn shrinkage(size: Int) -> Text {
  if size == 0 { return "shrunk to a wisp" }
  if size == starting_cloud { return "not shrunk at all" }
  if size < starting_cloud {
    "shrunk by {starting_cloud - size}%"
  } else {
    "grown by {size - starting_cloud}%"
  }
}

expect [0, 37, 100, 104].map(shrinkage)
  == ["shrunk to a wisp", "shrunk by 63%", "not shrunk at all", "grown by 4%"]
