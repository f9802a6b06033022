// A week is 28 turns, which are counted from 0 on Monday morning.

pub const turns_a_day = 4
pub const turns_a_week = 28

pub type Turn = Int where 0 <= it < turns_a_week

pub const day_names: List<Text> = [
  "Monday", "Tuesday", "Wednesday", "Thursday", "Friday", "Saturday", "Sunday",
]

pub type Hour = morning | lunchtime | afternoon | evening

pub fn hour_of(turn: Turn) -> Hour { Hour.all[turn % turns_a_day] }

pub fn turn_name(turn: Turn) -> Text { "{day_names[turn / turns_a_day]} {hour_of(turn).name}" }

expect turn_name(0) == "Monday morning"
expect turn_name(5) == "Tuesday lunchtime"
expect turn_name(27) == "Sunday evening"
