// Deals out a week's errands. A week's number settles them, so week 3 is the same for everyone.
import random { Rng }
import ./calendar { Turn }
import ./errands { Errand, Kind }

// An errand that can be tried once, on any turn from `opens` to `due`, including both.
pub data Appointment { key errand: Errand, opens: Turn, due: Turn } where opens <= due

// The appointments are in the order of their deadlines. The trifles and the sulks each come round
// in turn, for as long as they're wanted.
pub data Agenda { appointments: List<Appointment>, trifles: List<Errand>, sulks: List<Errand> }
  where trifles.size >= 1 and sulks.size >= 1

// When each appointment opens, and its earliest deadline, which may slip by a turn. These are far
// enough apart that no two deadlines fall together, so all of them can be met.
const big_windows: List<(Int, Int)> = [(0, 6), (4, 13), (12, 20), (20, 26)]
const chore_windows: List<(Int, Int)> = [(0, 4), (4, 10), (12, 16), (16, 22), (20, 24)]

pub fn Agenda.for_week(number: Int) -> Agenda {
  var rng = random.new(number)
  var big_deals = shuffled(:big, edit rng), trifles = shuffled(:trifle, edit rng)
  chores = shuffled(:chore, edit rng)
  sulks = shuffled(:sulk, edit rng)

  // The first week opens with the example that the page uses to explain itself.
  if number == 1 {
    big_deals.sort_by(errand => errand != :interview)
    trifles.sort_by(errand => errand != :toast)
  }

  appointments = book(big_deals, big_windows, edit rng) + book(chores, chore_windows, edit rng)
  Agenda { appointments: appointments.sorted_by(appointment => appointment.due), trifles, sulks }
}

fn shuffled(kind: Kind, edit rng: Rng) -> List<Errand> {
  var errands = Errand.all.filter(errand => errand.kind == kind)
  rng.shuffle(edit errands)
  errands
}

fn book(errands: [Errand], windows: [(Int, Int)], edit rng: Rng) -> List<Appointment> {
  var appointments = List<Appointment>()
  for at, (opens, due) in windows {
    appointments.push(Appointment { errand: errands[at], opens, due: due + rng.below(2) })
  }

  appointments
}
