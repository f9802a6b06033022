// What takes the place of the errands and the dice on Sunday night.
import browser
import icons { Icon }
import widgets/toasts
import ./calendar { day_names, turns_a_day, turns_a_week }
import ./game
import ./new_week { ask_to_move_on }
import ./planner { Status }
import ./report {
  Share, appointments_won, expected_big_deals, fates, low_faces_wasted, postcard, verdict,
}
import ./week { Week, starting_cloud }
import ./words { shrinkage }

pub view Ending(week: Week) {
  action copy_postcard() {
    skip if running

    is_copied = await Clipboard.write(postcard(week, window.origin + Window.address()))
    toasts.show(
      if is_copied { "Copied. Go and tell someone." } else { "This browser wouldn't copy it." }
    )
  }

  <section class="ending" aria-labelledby="verdict">
    <header>
      <p class="this-turn">"Week {week.number} is over"</p>
      <h2 id="verdict" tabindex="-1" autofocus>{verdict(week.cloud()).title}</h2>
      <p class="outcome">
        "The cloud has {shrinkage(week.cloud())}. "
        if game.best_cloud is some(best) {
          if week.cloud() < best {
            "That's your driest week yet."
          } else {
            "Your driest week ended at {best}%."
          }
        }
      </p>
    </header>
    <CloudChart week={week}/>
    <dl>
      <Tally label="Big deals won" share={appointments_won(week, :big)}/>
      <div><dt>"Big deals expected"</dt><dd>{in_tenths(expected_big_deals(week))}</dd></div>
      <Tally label="Chores done" share={appointments_won(week, :chore)}/>
      <Tally label="1s, 2s and 3s safely wasted" share={low_faces_wasted(week)}/>
    </dl>
    <div class="row">
      <button class="plain tile next" on.click={await ask_to_move_on(week)}>
        "Start week {week.next_number()}"<Icon name={icons.arrow_right}/>
      </button>
      <button class="plain tile" on.click={copy_postcard()}>
        <Icon name={icons.copy_icon}/>"Copy my week"
      </button>
      <a href="#diary">"Read the diary"</a>
    </div>
    <Fates week={week}/>
  </section>

  // A toast would cover Hint and Roll, so there's only a place for one while they're gone.
  <toasts.ToastList/>
}

fn in_tenths(tenths: Int) -> Text { "{tenths / 10}.{tenths % 10}" }

// Once the week is over, whatever wasn't tried has been missed.
table result_text(status: Status) -> Str {
  :won(_)  => "Won"
  :lost(_) => "Flopped"
  else     => "Missed"
}

view Fates(week: Week) {
  <table class="fates" aria-label="The errands, by deadline">
    <thead>
      <tr>
        <th scope="col">"Errand"</th>
        <th scope="col">"Result"</th>
        <th scope="col" class="number">"Chance"</th>
        <th scope="col">"Timing"</th>
      </tr>
    </thead>
    <tbody>
      for fate in fates(week) key fate.errand {
        <tr>
          <td class.big={fate.errand.kind == :big}>{fate.errand.title}</td>
          <td>
            is_won = fate.status is :won(_)
            <span class="tag" class.good={is_won} class.bad={not is_won}>
              {result_text(fate.status)}
            </span>
          </td>
          <td class="number">
            if fate.chance is some(percent) { "{percent}%" } else { "–" }
          </td>
          <td>
            if fate.drained_chance is some(percent) { "Rushed: {percent}% drained" }
          </td>
        </tr>
      }
    </tbody>
  </table>
}

view Tally(label: Str, share: Share) {
  <div><dt>{label}</dt><dd>"{share.part} of {share.whole}"</dd></div>
}

const turn_width = 25
const chart_width = turns_a_week * turn_width
const chart_height = 150

// The cloud's size after each turn, with the big deals marked.
view CloudChart(week: Week) {
  live sizes = [starting_cloud] + week.diary.map(entry => entry.cloud)
  live top = @sizes.max() else starting_cloud
  live heights = @sizes.map(size => chart_height - size * chart_height / @top)
  live line = List.filled_by(@heights.size, at => "{at * turn_width},{@heights[at]}").join(" ")

  <svg
    class="chart"
    viewBox="-62 -96 {chart_width + 126} {chart_height + 122}"
    role="img"
    aria-label="The cloud's size through the week"
  >
    <polygon points="0,{chart_height} {@line} {chart_width},{chart_height}"/>
    for day, name in day_names key day {
      <text class="axis" x={(2 * day + 1) * turns_a_day * turn_width / 2} y={chart_height + 21}>
        {name[..3]}
      </text>
    }
    <polyline points={@line}/>
    <text x="-32" y={@heights[0] + 4}>"{starting_cloud}%"</text>
    <text x={chart_width + 34} y={@heights[week.turn()] + 4}>"{week.cloud()}%"</text>
    for turn, entry in week.diary key turn {
      if entry.errand.kind == :big {
        <g
          class="mark"
          class.won={entry.is_won()}
          transform="translate({(turn + 1) * turn_width} {@heights[turn + 1]})"
        >
          <circle r="6"/>
          <text transform="translate(7 -9) rotate(-60)">{entry.errand.short_title}</text>
        </g>
      }
    }
  </svg>
}
