// The title, the rules, and the way to start a week again.
import icons { Icon }
import widgets/dialog
import widgets/shortcuts
import ./art/lettering { Lettering }
import ./commands { commands }
import ./die { all_faces }
import ./die_face { DieFace }
import ./game
import ./new_week { ask_to_restart }

pub view Masthead() {
  var shows_help = false

  <header>
    <h1 id="title"><Lettering/></h1>
    <p class="tagline">
      "Each face comes up only once until all six are spent. So waste your bad rolls on toast, and shrink that cloud by Sunday."
    </p>
    <div class="tools">
      <button class="ghost" on.click={@shows_help = true}>
        <Icon name={icons.book_open}/>"How to play"
      </button>
      if not game.week.is_over() {
        <button
          class="ghost"
          disabled={game.week.turn() == 0 or game.tumble is not none}
          on.click={await ask_to_restart(game.week)}
        >
          <Icon name={icons.rotate_ccw}/>"Start again"
        </button>
      }
    </div>
  </header>
  if @shows_help { <Help on.close={@shows_help = false}/> }
}

view Help(on.close) {
  <dialog.Dialog aria-labelledby="help-title" on.close={on.close()}>
    <div class="help">
      <h2 id="help-title" tabindex="-1" autofocus>"How to use up bad luck"</h2>
      <p>
        "A day has four turns. On each, pick an errand and roll one, two or three dice for it. If their total is good enough, your cloud shrinks. If not, it grows."
      </p>
      <div class="example" data-die="cherry">
        for face in all_faces { <DieFace face={face} is_spent={face <= 3}/> }
      </div>
      <ul>
        <li>
          <b>"Dice forget. "</b>
          "A face can't come up again until its die has shown all six and refilled. This one can only roll 4, 5 or 6, so save it."
        </li>
        <li>
          <b>"Trifles are cheap. "</b>
          "Use them to drain your dice. For a sulk, you even want a low total."
        </li>
        <li>
          <b>"Which dice are worth draining? "</b>
          "Those with a 1, 2 or 3 left, even sweet ones, and no more faces left than there are turns to spare before the errand. Roll just those each turn until there are none, and then try it with all three. The errand shows the chance that this gives, if it helps."
        </li>
        <li>
          <b>"Deadlines matter. "</b>
          "A big deal or a chore gets one try, and missing it costs as much as a flop. The planner warns you when a die can't refill in time. A full one would need six rolls."
        </li>
        <li>
          <b>"Stuck? "</b>
          "Hint picks an errand and dice for you. It's a rule of thumb, not the best play."
        </li>
      </ul>
      <shortcuts.Sheet commands={commands}/>
      <button class="primary" on.click={on.close()}>"Fine"</button>
    </div>
  </dialog.Dialog>
}
