// A week in play: the errands that are on offer, and what a roll does to the dice and the cloud.
import ./agenda { Agenda, Appointment }
import ./calendar { turns_a_week }
import ./dice { Color, Dice, Throw }
import ./errands { Errand, Kind }
import ./odds { Odds }

pub const starting_cloud = 100

pub type WeekNumber = Int where it >= 1
pub type CloudSize = Int where it >= 0

// One turn. `odds` is the chance that was shown before the roll, `missed` has the errands whose
// deadlines passed, and `cloud` is the cloud's size afterward.
pub data Entry { errand: Errand, throw: Throw, odds: Odds, missed: List<Errand>, cloud: Int }

pub fn Entry.is_won(self) -> Bool { @errand.goal.is_met(@throw.total()) }

pub type Week {
  pub readonly number: WeekNumber,
  pub readonly agenda: Agenda,
  pub readonly dice: Dice,
  pub readonly diary: List<Entry>,
} where diary.size <= turns_a_week
  // The faces in the diary are the dice's own rolls, so they never repeat before a refill either.
  claim every color: Color {
    @dice.die(color).rolls == @diary.filter_map(entry => entry.throw.face(color))
  }
  claim every entry in @diary { entry.cloud >= 0 }

pub fn Week.new(number: WeekNumber) -> Week {
  claim result.number == number and result.diary.is_empty()

  Week { number, agenda: Agenda.for_week(number), dice: Dice {}, diary: [] }
}

// Only a save that was edited by hand can run out of numbers, and then they start again.
pub fn Week.next_number(self) -> WeekNumber { @number.checked_add(1) else 1 }

// The turn that's about to be played.
pub fn Week.turn(self) -> Int { @diary.size }

pub fn Week.is_over(self) -> Bool { @turn() == turns_a_week }

// The cloud's size as `turn` began.
pub fn Week.cloud_before(self, turn: Int) -> Int {
  if turn == 0 { starting_cloud } else { @diary[turn - 1].cloud }
}

pub fn Week.cloud(self) -> Int { @cloud_before(@turn()) }

// The appointments that can be tried on this turn, with the most urgent first.
pub fn Week.open_appointments(self) -> List<Appointment> {
  claim every it: Appointment {
    result.has(it)
      == (@agenda.appointments.has(it)
        and it.opens <= @turn() <= it.due
        and every entry in @diary { entry.errand != it.errand })
  }

  @agenda.appointments.filter(
    it => it.opens <= @turn() <= it.due and not @diary.any(entry => entry.errand == it.errand)
  )
}

// There's always a trifle and a sulk, so any die can be rolled on any turn.
pub fn Week.pastimes(self) -> List<Errand> {
  claim result.size == 2

  [@next_of(@agenda.trifles), @next_of(@agenda.sulks)]
}

fn Week.next_of(self, rota: [Errand]) -> Errand {
  rota[@diary.count(entry => rota.has(entry.errand)) % rota.size]
}

pub fn Week.offers(self, errand: Errand) -> Bool {
  not @is_over()
    and (@pastimes().has(errand) or @open_appointments().any(it => it.errand == errand))
}

// The errands whose deadlines would pass if this turn went on `errand`.
pub fn Week.missed_by(self, errand: Errand) -> List<Errand> {
  @open_appointments().filter(it => it.due == @turn() and it.errand != errand).map(it => it.errand)
}

pub fn Week.odds(self, errand: Errand, hand: [Color]) -> Odds {
  claim result.throws == @dice.throws(hand).size
  claim result.wins == @dice.throws(hand).count(throw => errand.goal.is_met(throw.total()))

  Odds.of_goal(errand.goal, @dice, hand)
}

pub type Refusal = not_on_offer | no_dice | spent_face

// Spends the turn on `errand`. Missing a deadline costs as much as failing.
pub fn Week.play(edit self, errand: Errand, throw: Throw) {
  spec before = old self
  claim succeeds == (before.offers(errand) and throw != Throw {} and before.dice.can_show(throw))
  claim if fails { identical(self, before) }
  claim if succeeds {
    entry = @diary[before.turn()]
    change = if entry.is_won() { -errand.kind.reward } else { errand.kind.risk }
    @diary == before.diary + [entry]
      and entry.errand == errand
      and entry.throw == throw
      and entry.odds == before.odds(errand, throw.hand())
      and entry.missed == before.missed_by(errand)
      and @cloud() == max(0, before.cloud() + change) + entry.missed.sum(it => it.kind.risk)
  }

  if not @offers(errand) { fail Refusal.not_on_offer }
  if throw == Throw {} { fail Refusal.no_dice }
  if not @dice.can_show(throw) { fail Refusal.spent_face }

  entry = @entry_for(errand, throw)
  @dice.spend(throw)
  @diary.push(entry)
}

fn Week.entry_for(self, errand: Errand, throw: Throw) -> Entry {
  change = if errand.goal.is_met(throw.total()) { -errand.kind.reward } else { errand.kind.risk }
  missed = @missed_by(errand)
  cloud = max(0, @cloud() + change) + missed.sum(it => it.kind.risk)
  Entry { errand, throw, odds: @odds(errand, throw.hand()), missed, cloud }
}

// Every throw that a chance counts can be played, and the diary then records that same chance.
pub proof fn every_counted_throw_is_playable(
  week: Week,
  errand: Errand,
  hand: [Color],
  throw: Throw,
) {
  require not hand.is_empty() and week.dice.throws(hand).has(throw)
  claim throw != Throw {} and week.dice.can_show(throw)
  claim week.odds(errand, throw.hand()) == week.odds(errand, hand)
}
