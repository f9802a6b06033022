// Sums up a finished week.
import ./calendar { day_names, turns_a_day }
import ./errands { Kind }
import ./week { Entry, Week }
import ./words { shrinkage }

pub data Verdict { title: Text, remark: Text }

pub fn verdict(cloud: Int) -> Verdict {
  (title, remark) = match cloud {
    ..=10 => ("Clear skies", "It could live in a teacup now. I think I might miss it.")
    11..=35 => ("Sunny intervals", "One of my shoulders is dry. I keep touching it.")
    36..=65 => ("Scattered showers", "It looked at me today with something like respect.")
    66..=99 => ("Persistent drizzle", "Smaller, if you squint. Next week, more toast.")
    else => ("Severe weather", "It has been given a name on the evening news.")
  }

  Verdict { title, remark }
}

pub data Share { part: Int, whole: Int }

// A missed appointment counts toward the whole, as a failed one does.
pub fn appointments_won(week: Week, kind: Kind) -> Share {
  Share {
    part: week.diary.count(entry => entry.errand.kind == kind and entry.is_won()),
    whole: week.agenda.appointments.count(it => it.errand.kind == kind),
  }
}

// How many of the week's 1s, 2s and 3s went on trifles and sulks.
pub fn low_faces_wasted(week: Week) -> Share {
  Share {
    part: week.diary.filter(entry => entry.errand.kind is :trifle | :sulk).sum(low_faces),
    whole: week.diary.sum(low_faces),
  }
}

fn low_faces(entry: Entry) -> Int {
  entry.throw.hand().count(color => entry.throw.face(color) is some(1..=3))
}

// The week as a few lines to send to a friend, with a symbol for each turn.
pub fn postcard(week: Week) -> Text {
  var text = "Use Up the Bad Luck, week {week.number}\n"
  for day, entries in week.diary.chunks(turns_a_day) {
    text.add("{entries.map(symbol).join("")} {day_names[day][..3]}\n")
  }

  text + "{verdict(week.cloud()).title}: the cloud has {shrinkage(week.cloud())}."
}

fn symbol(entry: Entry) -> Text {
  if entry.errand.kind == :big {
    return if entry.is_won() { "🌈" } else { "⚡" }
  }

  if entry.is_won() { "🌞" } else { "💧" }
}

expect [0, 10, 11, 99, 100].map(cloud => verdict(cloud).title)
  == ["Clear skies", "Clear skies", "Sunny intervals", "Persistent drizzle", "Severe weather"]
