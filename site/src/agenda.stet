// Deals out a week's errands. A week's number settles them, so week 3 is the same for everyone.
import random { Rng }
import ./calendar { Turn }
import ./errands { Errand, Kind }
import ./pairs { has_no_repeats }

// An errand that can be tried once, on any turn from `opens` to `due`, including both.
pub data Appointment { key errand: Errand, opens: Turn, due: Turn } where opens <= due

// A turn rolls a die at most once, and the appointment itself takes a turn. So these are the turns
// on which a die can be drained before it, from `turn` on.
pub fn Appointment.spare_turns(self, turn: Int) -> Int { @due - turn }

// The trifles and the sulks each come round in turn, for as long as they're wanted.
pub type Agenda {
  pub readonly appointments: List<Appointment>,
  pub readonly trifles: List<Errand>,
  pub readonly sulks: List<Errand>,
} where trifles.size >= 1 and sulks.size >= 1
  claim are_apart(@appointments)
  // Each is open for at least five turns.
  claim every it in @appointments { it.due - it.opens >= 4 }
  claim every it in @appointments { it.errand.kind is :big | :chore }
  claim every errand in @trifles { errand.kind == :trifle }
  claim every errand in @sulks { errand.kind == :sulk }

// No errand is booked twice. The deadlines are in order, and no two fall on the same turn.
spec fn are_apart(appointments: [Appointment]) -> Bool {
  every later in 0..appointments.size {
    every earlier in 0..later {
      appointments[earlier].errand != appointments[later].errand
        and appointments[earlier].due < appointments[later].due
    }
  }
}

// When each appointment opens, and its earliest deadline, which may slip by a turn. These are far
// enough apart that no two deadlines fall together, so all of them can be met.
const big_windows: List<(Int, Int)> = [(0, 6), (4, 13), (12, 20), (20, 26)]
const chore_windows: List<(Int, Int)> = [(0, 4), (4, 10), (12, 16), (16, 22), (20, 24)]

pub fn Agenda.for_week(number: Int) -> Agenda {
  claim result.appointments.count(it => it.errand.kind == :big) == 4
  claim result.appointments.count(it => it.errand.kind == :chore) == 5

  var rng = random.new(number)
  var big_deals = shuffled(:big, edit rng), trifles = shuffled(:trifle, edit rng)
  chores = shuffled(:chore, edit rng)
  sulks = shuffled(:sulk, edit rng)

  // The first week opens with the example that the page uses to explain itself.
  if number == 1 {
    big_deals.sort_by(errand => errand != :interview)
    trifles.sort_by(errand => errand != :toast)
  }

  Agenda { appointments: schedule(big_deals, chores, edit rng), trifles, sulks }
}

fn shuffled(kind: Kind, edit rng: Rng) -> List<Errand> {
  claim has_no_repeats(result) and every errand in result { errand.kind == kind }

  var errands = Errand.all.filter(errand => errand.kind == kind)
  prove has_no_repeats(Errand.all)
  prove has_no_repeats(errands)
  rng.shuffle(edit errands)
  errands
}

fn schedule(big_deals: [Errand], chores: [Errand], edit rng: Rng) -> List<Appointment> {
  proved require has_no_repeats(big_deals) and every errand in big_deals { errand.kind == :big }
  proved require has_no_repeats(chores) and every errand in chores { errand.kind == :chore }
  claim are_apart(result)
  claim every it in result { it.due - it.opens >= 4 and it.errand.kind is :big | :chore }
  claim result.count(it => it.errand.kind == :big) == 4
  claim result.count(it => it.errand.kind == :chore) == 5

  booked_big_deals = book(big_deals, big_windows, edit rng)
  booked_chores = book(chores, chore_windows, edit rng)
  booked = booked_big_deals + booked_chores
  prove booked.count(it => it.errand.kind == :big) == 4
  prove booked.count(it => it.errand.kind == :chore) == 5
  booked.sorted_by(it => it.due)
}

fn book(errands: [Errand], windows: [(Int, Int)], edit rng: Rng) -> List<Appointment> {
  claim result.size == windows.size
  claim every at, it in result {
    it.errand == errands[at] and it.opens == windows[at].0 and 0 <= it.due - windows[at].1 <= 1
  }

  var appointments = List<Appointment>()
  for at, (opens, due) in windows {
    appointments.push(Appointment { errand: errands[at], opens, due: due + rng.below(2) })
  }

  appointments
}
