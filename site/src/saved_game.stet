// What the browser keeps between visits.
import json { Json }
import ./cup { Cup }
import ./dice { Color, Throw }
import ./errands { Errand }
import ./week { CloudSize, Week, WeekNumber }

// `best_cloud` is the smallest cloud that an earlier week ended with.
//
// Each change is given the week that the player had `seen` when they chose it. If another tab has
// moved the week on since, it changes nothing and returns false.
pub type SavedGame { pub readonly week: Week, pub readonly best_cloud: CloudSize? }

pub fn SavedGame.new(take week: Week = Week(1), best_cloud: CloudSize? = none) -> SavedGame {
  SavedGame { week, best_cloud }
}

pub type Change = play(Errand, Cup) | restart_week | start_next_week | start_week(WeekNumber)

pub fn SavedGame.apply(edit self, seen: Week, change: Change) -> Bool {
  // Only the three changes that start a week can replace the week or drop a turn.
  claim if change is not :restart_week | :start_next_week | :start_week(_) {
    @week.number == old @week.number
      and every turn, entry in old @week.diary { @week.diary.get(turn) == entry }
  }

  claim if change is :start_week(number) and old @week == seen {
    succeeds and result and @week.number == number and @week.diary.is_empty()
  }

  // Whatever the change, no diary is lost but the one that was seen.
  claim if old @week != seen { identical(self, old self) }

  // A smallest cloud is never lost, and a new one is always what a finished week ended with.
  claim if old @best_cloud is some(best) { @best_cloud is some(kept) and kept <= best }
  claim @best_cloud == old @best_cloud or (seen.is_over() and @best_cloud == seen.cloud())

  match change {
    :play(errand, cup) => @play(seen, errand, cup.lift())
    :restart_week => @restart_week(seen)
    :start_next_week => @start_next_week(seen)
    :start_week(number) => @start_week(seen, number)
  }
}

pub fn SavedGame.play(edit self, seen: Week, errand: Errand, throw: Throw) -> Bool {
  claim if succeeds { result == (old @week == seen) }
  claim if fails or not result { identical(self, old self) }
  claim @week.number == old @week.number and @best_cloud == old @best_cloud

  // Any roll of the saved week's dice, on an errand that's on offer, is accepted.
  claim fails
    == (old @week == seen
      and not (seen.offers(errand) and throw != Throw {} and seen.dice.can_show(throw)))
  claim if succeeds and result {
    @week.diary.last() is some(entry)
      and @week.diary == seen.diary + [entry]
      and entry.errand == errand
      and entry.throw == throw
  }

  if @week != seen { return false }
  @week.play(errand, throw)
  true
}

pub fn SavedGame.restart_week(edit self, seen: Week) -> Bool {
  spec before = old self
  claim result == (before.week == seen)
  claim if not result { identical(self, before) }
  claim if result {
    @week.diary.is_empty() and @week.number == seen.number and @best_cloud == before.best_cloud
  }

  if @week != seen { return false }
  @week = Week(@week.number)
  true
}

pub fn SavedGame.start_next_week(edit self, seen: Week) -> Bool {
  spec before = old self
  claim result == (before.week == seen and before.week.is_over())
  claim if not result { identical(self, before) }
  claim if result {
    @week.diary.is_empty()
      and (@week.number == before.week.number + 1 or before.week.number == Int.max_value())
      and @best_cloud == min(before.week.cloud(), before.best_cloud else Int.max_value())
  }

  @week.is_over() and @start_week(seen, @week.next_number())
}

// The week that's left behind counts toward the smallest cloud if it was finished.
pub fn SavedGame.start_week(edit self, seen: Week, number: WeekNumber) -> Bool {
  spec before = old self
  claim result == (before.week == seen)
  claim if not result { identical(self, before) }
  claim if result {
    @week.number == number
      and @week.diary.is_empty()
      and @week.cloud() == 100
      and every color: Color { @week.dice.die(color).left.size == 6 }
  }

  claim if result and before.week.is_over() {
    @best_cloud == min(before.week.cloud(), before.best_cloud else Int.max_value())
  } else {
    @best_cloud == before.best_cloud
  }

  if @week != seen { return false }
  if @week.is_over() {
    @best_cloud = min(@week.cloud(), @best_cloud else @week.cloud())
  }

  @week = Week(number)
  true
}

pub data Move { errand: Errand, throw: Throw }
pub Move is Json

data Record { week: Int, moves: List<Move>, best_cloud: Int? = none }
pub Record is Json

// `try_decode` skips a name that it doesn't know, which would lose a misspelled face or cloud. So
// these two check the names first. `decode_strict` would add 15 KB to the download, and refuse 7.0.
pub fn read_save(text: Str) -> SavedGame? {
  save = json.parse(text) catch _ { return none }
  save.deny_unknown_names(["week", "moves", "best_cloud"]) catch _ { return none }
  for move in try save.at("moves").as_list() { _ = try read_move(move) }
  json.try_decode<SavedGame>(text)
}

pub fn read_move(move: json.Node) -> Move? {
  move.deny_unknown_names(["errand", "throw"]) catch _ { return none }
  move.at("throw").deny_unknown_names(["cherry", "pear", "plum"]) catch _ { return none }
  json.try_decode<Move>(move.json())
}

// A week is saved as its moves. Loading plays them again, so it rejects any that break the rules.
pub SavedGame is StandIn {
  fn stand_in(self) -> Record {
    claim result.week == @week.number and result.best_cloud == @best_cloud
    claim result.moves.size == @week.diary.size and every turn, entry in @week.diary {
      result.moves[turn] == Move { errand: entry.errand, throw: entry.throw }
    }

    moves = @week.diary.map(entry => Move { errand: entry.errand, throw: entry.throw })
    Record { week: @week.number, moves, best_cloud: @best_cloud }
  }

  fn from_stand_in(take record: Record) -> SavedGame? {
    claim if result is some(saved) {
      saved.week.number == record.week
        and saved.best_cloud == record.best_cloud
        and saved.week.diary.size == record.moves.size
        and every turn, move in record.moves {
          saved.week.diary[turn].errand == move.errand
            and saved.week.diary[turn].throw == move.throw
        }
    }

    best_cloud = if record.best_cloud is some(size) { some(try CloudSize.of(size)) } else { none }
    var week = Week(try WeekNumber.of(record.week))
    for move in record.moves {
      week.play(move.errand, move.throw) catch _ { return none }
    }

    SavedGame { week, best_cloud }
  }
}
