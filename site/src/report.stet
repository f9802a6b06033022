// Sums up a finished week.
import ./agenda { Appointment }
import ./calendar { day_names, turns_a_day }
import ./draining { chance_if_better }
import ./errands { Errand, Kind }
import ./link { link_to }
import ./odds { Odds }
import ./planner { Status }
import ./week { Entry, Week }
import ./words { shrinkage }

// If it's good news, the sulker cheers in the diary's last picture.
pub data Verdict { title: Text, is_good_news: Bool, remark: Text }

pub fn verdict(cloud: Int) -> Verdict {
  (title, is_good_news, remark) = match cloud {
    ..=10 => ("Clear skies", true, "It could live in a teacup now. I think I might miss it.")
    11..=35 => ("Sunny intervals", true, "One of my shoulders is dry. I keep touching it.")
    36..=65 => ("Scattered showers", true, "It looked at me today with something like respect.")
    66..=99 => ("Persistent drizzle", false, "Smaller, if you squint. Next week, more toast.")
    else => ("Severe weather", false, "It has been given a name on the evening news.")
  }

  Verdict { title, is_good_news, remark }
}

pub data Share { part: Int, whole: Int }

// A missed appointment counts toward the whole, as a failed one does.
pub fn appointments_won(week: Week, kind: Kind) -> Share {
  Share {
    part: week.diary.count(entry => entry.errand.kind == kind and entry.is_won()),
    whole: week.agenda.appointments.count(it => it.errand.kind == kind),
  }
}

// How many big deals the chances that were taken would win on average, in tenths.
pub fn expected_big_deals(week: Week) -> Int {
  sum_in_tenths(week.diary.filter(entry => entry.errand.kind == :big).map(entry => entry.odds))
}

// The chances are added as exact fractions, and a half is rounded up.
fn sum_in_tenths(chances: [Odds]) -> Int {
  var wins = 0, throws = 1
  for odds in chances {
    wins = wins * odds.throws + odds.wins * throws
    throws *= odds.throws
  }

  (20 * wins + throws) / (2 * throws)
}

// What became of an appointment. `chance` is the percent that was taken, and `drained_chance` the
// one that it showed then, if it was rushed.
pub data Fate { errand: Errand, status: Status, chance: Int? = none, drained_chance: Int? = none }

// The appointments of a finished week, by deadline.
pub fn fates(week: Week) -> List<Fate> {
  claim result.size == week.agenda.appointments.size
  claim every at, it in week.agenda.appointments {
    fate = result[at]
    was_tried = any entry in week.diary { entry.errand == it.errand }
    fate.errand == it.errand
      and (fate.status is :won(_) | :lost(_)) == was_tried
      and (was_tried or fate.chance is none and fate.drained_chance is none)
      and (was_tried or fate.status == :missed or not week.is_over())
      and every turn, entry in week.diary {
        if entry.errand == it.errand {
          (fate.status is :won(_)) == entry.is_won()
            and fate.chance == entry.odds.percent()
            and fate.drained_chance
              == chance_if_better(it.errand.goal, week.dice_before(turn), it.due - turn)
        }
      }
  }

  week.agenda.appointments.map(it => fate_of(week, it))
}

fn fate_of(week: Week, appointment: Appointment) -> Fate {
  errand = appointment.errand
  status = planner.status(week, appointment)
  match status {
    :won(turn) | :lost(turn) => Fate {
      errand,
      status,
      chance: week.diary[turn].odds.percent(),
      drained_chance: chance_if_better(
        errand.goal,
        week.dice_before(turn),
        appointment.spare_turns(turn),
      ),
    }
    else => Fate { errand, status }
  }
}

// How many of the week's 1s, 2s and 3s went on trifles and sulks.
pub fn low_faces_wasted(week: Week) -> Share {
  Share {
    part: week.diary.filter(entry => entry.errand.kind is :trifle | :sulk).sum(low_faces),
    whole: week.diary.sum(low_faces),
  }
}

fn low_faces(entry: Entry) -> Int {
  entry.throw.hand().count(color => entry.throw.face(color) is some(1..=3))
}

// The week as a few lines to send to a friend, with a symbol for each turn. It ends with a link to
// that week, on the page that's at `address`.
pub fn postcard(week: Week, address: Str) -> Text {
  claim result.starts_with("Use Up the Bad Luck, week {week.number}\n")
  claim result.ends_with("\nPlay this week: " + link_to(address, week.number))

  var text = "Use Up the Bad Luck, week {week.number}\n"
  for day, entries in week.diary.chunks(turns_a_day) {
    text.add("{entries.map(symbol).join("")} {day_names[day][..3]}\n")
  }

  text.add("{verdict(week.cloud()).title}: the cloud has {shrinkage(week.cloud())}.\n")
  text + "Play this week: " + link_to(address, week.number)
}

fn symbol(entry: Entry) -> Text {
  if entry.errand.kind == :big {
    return if entry.is_won() { "🌈" } else { "⚡" }
  }

  if entry.is_won() { "🌞" } else { "💧" }
}

expect [0, 10, 11, 99, 100].map(cloud => verdict(cloud).title)
  == ["Clear skies", "Clear skies", "Sunny intervals", "Persistent drizzle", "Severe weather"]

// The second would be 3 if it were rounded to a percent first, and the third 4 if it were in
// floats.
test sum_in_tenths {
  []                                   => 0
  [Odds { wins: 53, throws: 216 }]     => 2
  [Odds { wins: 3, throws: 20 }, Odds { wins: 3, throws: 10 }] => 5
  [Odds { wins: 1, throws: 4 }]        => 3
  [Odds { wins: 216, throws: 216 }; 4] => 40
}
