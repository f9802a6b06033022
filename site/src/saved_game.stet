// What the browser keeps between visits.
import json { Json }
import ./dice { Throw }
import ./errands { Errand }
import ./week { Week }

// `best_cloud` is the smallest cloud that an earlier week ended with.
pub data SavedGame { week: Week = Week(1), best_cloud: Int? = none }

// Plays a turn that was chosen from `seen`. If another tab has moved the week on since, the chance
// that was shown no longer holds, so this plays nothing and returns false.
pub fn SavedGame.play(edit self, seen: Week, errand: Errand, throw: Throw) -> Bool {
  if @week != seen { return false }
  @week.play(errand, throw)
  true
}

pub fn SavedGame.start_next_week(edit self) {
  if not @week.is_over() { return }
  @best_cloud = min(@week.cloud(), @best_cloud else @week.cloud())
  @week = Week(@week.number + 1)
}

data Move { errand: Errand, throw: Throw }
data Record { week: Int, moves: List<Move>, best_cloud: Int? = none }
pub Record is Json

// A week is saved as its moves. Loading plays them again, so it rejects any that break the rules.
pub SavedGame is StandIn {
  fn stand_in(self) -> Record {
    moves = @week.diary.map(entry => Move { errand: entry.errand, throw: entry.throw })
    Record { week: @week.number, moves, best_cloud: @best_cloud }
  }

  fn from_stand_in(take record: Record) -> SavedGame? {
    var week = Week(record.week)
    for move in record.moves {
      week.play(move.errand, move.throw) catch _ { return none }
    }

    SavedGame { week, best_cloud: record.best_cloud }
  }
}
