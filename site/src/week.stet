// A week in play: the errands that are on offer, and what a roll does to the dice and the cloud.
import ./agenda { Agenda, Appointment }
import ./calendar { turns_a_week }
import ./dice { Color, Dice, Throw }
import ./draining { chance_if_better }
import ./errands { Errand, Kind }
import ./odds { Odds }

pub const starting_cloud = 100

pub type WeekNumber = Int where it >= 1
pub type CloudSize = Int where it >= 0

// One turn. `odds` is the chance that was shown before the roll, `missed` has the errands whose
// deadlines passed, and `cloud` is the cloud's size afterward.
pub data Entry { errand: Errand, throw: Throw, odds: Odds, missed: List<Errand>, cloud: Int }

pub fn Entry.is_won(self) -> Bool { @errand.goal.is_met(@throw.total()) }

pub type Week {
  pub readonly number: WeekNumber,
  pub readonly agenda: Agenda,
  pub readonly dice: Dice,
  pub readonly diary: List<Entry>,
} where diary.size <= turns_a_week
  // The faces in the diary are the dice's own rolls, so they never repeat before a refill either.
  claim every color: Color {
    @dice.die(color).rolls == @diary.filter_map(entry => entry.throw.face(color))
  }
  claim every entry in @diary { entry.cloud >= 0 }
  // An appointment is only tried while it's open, and never twice.
  claim every it in @agenda.appointments {
    every turn, entry in @diary {
      if entry.errand == it.errand {
        it.opens <= turn <= it.due and is_untried(it.errand, @diary, turn)
      }
    }
  }
  // A turn misses just the appointment that was due on it, if that still hadn't been tried.
  claim every it in @agenda.appointments {
    every turn, entry in @diary {
      entry.missed.has(it.errand) == (turn == it.due and is_untried(it.errand, @diary, turn + 1))
    }
  }
  claim every entry in @diary {
    entry.missed.size <= 1 and every errand in entry.missed {
      any it in @agenda.appointments { it.errand == errand }
    }
  }

// Whether none of the diary's first `turns` turns went on the errand.
spec fn is_untried(errand: Errand, diary: [Entry], turns: Int) -> Bool {
  every turn, entry in diary { turn >= turns or entry.errand != errand }
}

pub fn Week.new(number: WeekNumber) -> Week {
  claim result.number == number and result.diary.is_empty()

  Week { number, agenda: Agenda.for_week(number), dice: Dice {}, diary: [] }
}

// A link can lead to the largest number, and after that they start again.
pub fn Week.next_number(self) -> WeekNumber { @number.checked_add(1) else 1 }

// The turn that's about to be played.
pub fn Week.turn(self) -> Int { @diary.size }

pub fn Week.is_over(self) -> Bool { @turn() == turns_a_week }

// The cloud's size as `turn` began.
pub fn Week.cloud_before(self, turn: Int) -> Int {
  if turn == 0 { starting_cloud } else { @diary[turn - 1].cloud }
}

pub fn Week.cloud(self) -> Int { @cloud_before(@turn()) }

// The dice as `turn` began.
pub fn Week.dice_before(self, turn: Int) -> Dice {
  require 0 <= turn <= @turn()
  claim every color: Color {
    result.die(color).rolls == @diary[..turn].filter_map(entry => entry.throw.face(color))
  }

  var dice = Dice {}
  for entry in @diary[..turn] { dice.spend(entry.throw) }
  dice
}

// The appointments that can be tried on this turn, with the most urgent first.
pub fn Week.open_appointments(self) -> List<Appointment> {
  claim every it: Appointment {
    result.has(it)
      == (@agenda.appointments.has(it)
        and it.opens <= @turn() <= it.due
        and every entry in @diary { entry.errand != it.errand })
  }

  @agenda.appointments.filter(
    it => it.opens <= @turn() <= it.due and not @diary.any(entry => entry.errand == it.errand)
  )
}

// There's always a trifle and a sulk, so any die can be rolled on any turn.
pub fn Week.pastimes(self) -> List<Errand> {
  claim result.size == 2 and result[0].kind == :trifle and result[1].kind == :sulk

  [@next_of(@agenda.trifles), @next_of(@agenda.sulks)]
}

fn Week.next_of(self, rota: [Errand]) -> Errand {
  rota[@diary.count(entry => rota.has(entry.errand)) % rota.size]
}

pub fn Week.offers(self, errand: Errand) -> Bool {
  claim if @diary.size == 28 { not result }
  claim every pastime in @pastimes() {
    if errand == pastime { result == (@diary.size < 28) }
  }

  claim if errand.kind is :big | :chore {
    result == any it in @agenda.appointments {
      it.errand == errand
        and it.opens <= @diary.size <= it.due
        and is_untried(errand, @diary, @diary.size)
    }
  }

  not @is_over()
    and (@pastimes().has(errand) or @open_appointments().any(it => it.errand == errand))
}

// The errands whose deadlines would pass if this turn went on `errand`.
pub fn Week.missed_by(self, errand: Errand) -> List<Errand> {
  claim every missed: Errand {
    result.has(missed)
      == (missed != errand
        and is_untried(missed, @diary, @turn())
        and any it in @agenda.appointments { it.errand == missed and it.due == @turn() })
  }

  claim result.size <= 1

  @open_appointments().filter(it => it.due == @turn() and it.errand != errand).map(it => it.errand)
}

pub fn Week.odds(self, errand: Errand, hand: [Color]) -> Odds {
  claim result.throws == @dice.throws(hand).size
  claim result.wins == @dice.throws(hand).count(throw => errand.goal.is_met(throw.total()))

  Odds.of_goal(errand.goal, @dice, hand)
}

// The percent that an open appointment shows as its drained chance, if draining would help.
pub fn Week.drained_chance(self, errand: Errand) -> Int? {
  claim every it in @open_appointments() {
    if it.errand == errand {
      result == chance_if_better(errand.goal, @dice, it.due - @turn())
    }
  }

  claim result is none or any it in @open_appointments() { it.errand == errand }

  appointment = try @open_appointments().first_where(it => it.errand == errand)
  chance_if_better(errand.goal, @dice, appointment.spare_turns(@turn()))
}

// Whether it's an open appointment that can be won now, and that draining won't help.
pub fn Week.is_ready(self, errand: Errand) -> Bool {
  claim result
    == (errand.kind is :big | :chore
      and @offers(errand)
      and @drained_chance(errand) is none
      and any throw in @dice.throws(Color.all) { errand.goal.is_met(throw.total()) })

  @open_appointments().any(it => it.errand == errand)
    and @drained_chance(errand) is none
    and @odds(errand, Color.all).percent() > 0
}

pub type Refusal = not_on_offer | no_dice | spent_face

// Spends the turn on `errand`. Missing a deadline costs as much as failing.
pub fn Week.play(edit self, errand: Errand, throw: Throw) {
  spec before = old self
  claim succeeds == (before.offers(errand) and throw != Throw {} and before.dice.can_show(throw))
  claim if fails { identical(self, before) }
  claim @number == before.number and identical(@agenda, before.agenda)
  claim every color: Color {
    if succeeds and throw.face(color) is some(face) {
      @dice.die(color).rolls == before.dice.die(color).rolls + [face]
    } else {
      identical(@dice.die(color), before.dice.die(color))
    }
  }

  claim if succeeds {
    entry = @diary[before.turn()]
    change = if entry.is_won() { -errand.kind.reward } else { errand.kind.risk }
    @diary == before.diary + [entry]
      and entry.errand == errand
      and entry.throw == throw
      and entry.odds == before.odds(errand, throw.hand())
      and entry.missed == before.missed_by(errand)
      and @cloud() == max(0, before.cloud() + change) + entry.missed.sum(it => it.kind.risk)
  }

  if not @offers(errand) { fail Refusal.not_on_offer }
  if throw == Throw {} { fail Refusal.no_dice }
  if not @dice.can_show(throw) { fail Refusal.spent_face }

  entry = @entry_for(errand, throw)
  @dice.spend(throw)
  @diary.push(entry)
}

fn Week.entry_for(self, errand: Errand, throw: Throw) -> Entry {
  change = if errand.goal.is_met(throw.total()) { -errand.kind.reward } else { errand.kind.risk }
  missed = @missed_by(errand)
  cloud = max(0, @cloud() + change) + missed.sum(it => it.kind.risk)
  Entry { errand, throw, odds: @odds(errand, throw.hand()), missed, cloud }
}

// Every throw that a chance counts can be played, and the diary then records that same chance.
pub proof fn every_counted_throw_is_playable(
  week: Week,
  errand: Errand,
  hand: [Color],
  throw: Throw,
) {
  require not hand.is_empty() and week.dice.throws(hand).has(throw)
  claim throw != Throw {} and week.dice.can_show(throw)
  claim week.odds(errand, throw.hand()) == week.odds(errand, hand)
}

// Nobody pays twice for an appointment, or gets away without it. Once its deadline has passed, it
// has been tried or missed exactly once, and until then it hasn't been missed.
pub proof fn each_appointment_is_settled_once(week: Week, appointment: Appointment) {
  require week.agenda.appointments.has(appointment)

  spec tries = week.diary.count(entry => entry.errand == appointment.errand)
  spec misses = week.diary.count(entry => entry.missed.has(appointment.errand))
  claim if week.turn() > appointment.due { tries + misses == 1 } else { tries <= 1 and misses == 0 }
  claim if week.is_over() { tries + misses == 1 }

  counts_at_most_one(week.diary, entry => entry.errand == appointment.errand)
  if week.turn() > appointment.due {
    prove week.diary[appointment.due].missed.has(appointment.errand) == (tries == 0)
  }
}

proof fn counts_at_most_one(diary: [Entry], passes: fn(Entry) -> Bool) {
  require every later in 0..diary.size {
    every earlier in 0..later { not (passes(diary[earlier]) and passes(diary[later])) }
  }

  claim diary.count(passes) <= 1

  if diary.size > 0 { counts_at_most_one(diary[..diary.size - 1], passes) }
}
