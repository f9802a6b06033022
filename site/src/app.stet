import widgets/dialog
import widgets/shortcuts
import widgets/toasts
import widgets/tooltips
import ./commands
import ./diary { Diary }
import ./dice_tray { DiceTray }
import ./ending { Ending }
import ./errand_list { ErrandList }
import ./game
import ./masthead { Masthead }
import ./planner_view { Planner }
import ./roller { Roller }
import ./stage { Stage }

view Page() {
  var listener = shortcuts.Listener()

  <main
    on.keydown={
      if @listener.press(event, commands.commands) is some(wanted) { commands.run(wanted) }
    }
  >
    <Masthead/>
    <Planner/>
    <div class="board">
      <Stage/>
      if game.week.is_over() {
        <Ending week={game.week}/>
      } else {
        <ErrandList/>
        <div class="throwing"><DiceTray/><Roller/></div>
      }
    </div>
    <Diary week={game.week}/>
    <dialog.ConfirmDialog/>
    <toasts.ToastList/>
    <tooltips.Tooltips/>
  </main>
}
