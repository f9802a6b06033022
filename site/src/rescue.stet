// Keeps what's good in a save that won't load.
import json
import ./dice { Throw }
import ./saved_game { Move, SavedGame, read_move }
import ./week { CloudSize, Week, WeekNumber }

pub fn rescue(text: Str) -> SavedGame { read_remains(text).rebuild() }

// The parts of a save, with none for each that can't be read.
data Remains { week: Int? = none, moves: List<Move?> = [], best_cloud: Int? = none }

fn read_remains(text: Str) -> Remains {
  // With these options, a fault inside one move doesn't spoil the others.
  options = json.Options { allow_duplicates: true, keep_deeper_raw: true }
  save = json.parse_with(text, options) catch _ { return Remains {} }
  moves = save.at("moves").as_list() else json.no_items
  Remains {
    week: whole_number(save.at("week")),
    moves: moves.map(read_move),
    best_cloud: whole_number(save.at("best_cloud")),
  }
}

// 12.0 is as whole as 12.
fn whole_number(node: json.Node) -> Int? {
  node.decimal(Int.min_value(), Int.max_value(), places: 0) catch _ { return none }
}

fn Remains.rebuild(self) -> SavedGame {
  claim if @best_cloud is some(size) and size >= 0 {
    result.best_cloud == size
  } else {
    result.best_cloud is none
  }

  // The diary has only the first moves of the save, in order.
  claim result.week.diary.size <= @moves.size and every turn, entry in result.week.diary {
    @moves[turn] == Move { errand: entry.errand, throw: entry.throw }
  }

  // If the week's number is good, it only stops at a move that can't be read or breaks the rules.
  claim if @week is some(number) and number >= 1 {
    result.week.number == number
      and if @moves.get(result.week.diary.size) is some(some(next)) {
        not result.week.offers(next.errand)
          or next.throw == Throw {}
          or not result.week.dice.can_show(next.throw)
      }
  } else {
    result.week.number == 1 and result.week.diary.is_empty()
  }

  best_cloud = if @best_cloud is some(size) { CloudSize.of(size) } else { none }
  if @week is some(saved) and WeekNumber.of(saved) is some(number) {
    var week = Week(number)
    for readable in @moves {
      move = readable else break
      week.play(move.errand, move.throw) catch _ { break }
    }

    SavedGame(week: week, best_cloud: best_cloud)
  } else {
    SavedGame(best_cloud: best_cloud)
  }
}
