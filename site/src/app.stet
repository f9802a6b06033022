import widgets/dialog
import widgets/shortcuts
import widgets/tooltips
import ./commands
import ./cup { Cup }
import ./diary { Diary }
import ./dice { Dice }
import ./dice_tray { DiceTray }
import ./ending { Ending }
import ./errand_list { ErrandList }
import ./game
import ./invitation
import ./link { read_link }
import ./luck { Luck, RandomLuck }
import ./masthead { Masthead }
import ./notices { Notices }
import ./planner_view { Planner }
import ./rescue { rescue }
import ./roller { Roller }
import ./save
import ./saved_game { SavedGame }
import ./stage { Stage }
import ./week { Week }

with Luck = RandomLuck {}

// Whichever handler plays a turn, the throw comes from a fair roll of that week's dice. The only
// other way to play one is to load or rescue it from a save.
claim before SavedGame.play(_, seen, _, played) {
  any Dice.roll(rolled, _) returned throw { identical(rolled, seen.dice) and throw == played }
}

claim never uses Week.play except [SavedGame.play, SavedGame.from_stand_in, rescue]

// Nothing sees that throw until it's being saved, so it can't be the better or the worse of two.
claim never uses Cup.lift except [save.store_change]

// A diary is only torn out once the player has said yes.
claim before save.store_change(seen, change) {
  change is :play(_, _)
    or (change is :start_week(_) and seen.diary.is_empty())
    or dialog.confirm returned true
}

// That claim only sees which change is asked for. These two see what's then done, so they would
// also catch code inside `store_change` or `store_rescue` that tore out a diary unasked.
claim before SavedGame.restart_week(_, _) { dialog.confirm returned true }
claim before SavedGame.start_next_week(_, _) { dialog.confirm returned true }

// The only way to choose a week is by a link, and then it's the one that the link names.
claim before save.store_change(_, change) {
  if change is :start_week(number) { read_link returned :week(number) }
}

// There's no other way to write to the save, or to remove it.
claim never uses Storage except [Storage.get, save.store_change, save.store_rescue]

view Page() {
  var listener = shortcuts.Listener()

  task open_link { await invitation.follow_link() }

  <main
    on.keydown={
      if @listener.press(event, commands.commands) is some(wanted) { commands.run(wanted) }
    }
  >
    <Notices/>
    <Masthead/>
    <Planner/>
    <div class="board">
      <Stage/>
      if game.week.is_over() {
        <Ending week={game.week}/>
      } else {
        <ErrandList/>
        <div class="throwing"><DiceTray/><Roller/></div>
      }
    </div>
    <Diary week={game.week}/>
    <dialog.ConfirmDialog/>
    <tooltips.Tooltips/>
  </main>
}
