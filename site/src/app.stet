import widgets/toasts
import widgets/tooltips
import ./diary { Diary }
import ./dice_tray { DiceTray }
import ./ending { Ending }
import ./errand_list { ErrandList }
import ./game
import ./planner_view { Planner }
import ./roller { Roller }
import ./stage { Stage }

view Page() {
  <main>
    <h1>"Use Up the Bad Luck"</h1>
    <Planner/>
    <div class="board">
      <Stage/>
      if game.week.is_over() {
        <Ending week={game.week}/>
      } else {
        <ErrandList/>
        <div class="throwing"><DiceTray/><Roller/></div>
      }
    </div>
    <Diary week={game.week}/>
    <toasts.ToastList/>
    <tooltips.Tooltips/>
  </main>
}
