// What the browser keeps between visits.
import json { Json }
import ./dice { Throw }
import ./errands { Errand }
import ./week { Week }

pub data SavedGame { week: Week = Week(1) }

data Move { errand: Errand, throw: Throw }
data Record { week: Int, moves: List<Move> }
pub Record is Json

// A week is saved as its moves. Loading plays them again, so it rejects any that break the rules.
pub SavedGame is StandIn {
  fn stand_in(self) -> Record {
    moves = @week.diary.map(entry => Move { errand: entry.errand, throw: entry.throw })
    Record { week: @week.number, moves }
  }

  fn from_stand_in(take record: Record) -> SavedGame? {
    var week = Week(record.week)
    for move in record.moves {
      week.play(move.errand, move.throw) catch _ { return none }
    }

    SavedGame { week }
  }
}
