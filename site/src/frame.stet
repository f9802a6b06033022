// A turn as the comic tells it: a picture, a caption and what was rolled.
import ./art/panel { Panel }
import ./art/prop { Prop }
import ./art/sulker { Outcome }
import ./calendar { Turn, hour_of }
import ./dice { Color, Throw }
import ./die_face { DieFace }
import ./errands { Errand }
import ./stories { story_of }
import ./week { Week }
import ./words { goal_text, signed }

// `repeats` chooses among the outcome's captions, and `children` go under the caption.
pub view Frame(
  errand: Errand,
  turn: Turn,
  outcome: Outcome,
  cloud: Int,
  repeats: Int = 0,
  children: view(),
) {
  live story = story_of(errand)
  live line = @story.line(outcome, repeats)

  <figure class="frame" data-outcome={outcome.name}>
    <Panel
      place={@story.place}
      hour={hour_of(turn)}
      outcome={outcome}
      cloud={cloud}
      label="{errand.title}, under a cloud of {cloud}%"
    >
      <Prop errand={errand} outcome={outcome}/>
      <text class="sound" y="-196">{@line.sound}</text>
    </Panel>
    <figcaption>
      <p class="caption"><b>"{errand.title}. "</b>{@line.caption}</p>
      children()
    </figcaption>
  </figure>
}

pub view PastFrame(week: Week, turn: Turn) {
  live entry = week.diary[turn]
  live change = @entry.cloud - week.cloud_before(turn)
  live repeats =
    week.diary[..turn].count(it => it.errand == @entry.errand and it.is_won() == @entry.is_won())

  <Frame
    errand={@entry.errand}
    turn={turn}
    outcome={if @entry.is_won() { :won } else { :lost }}
    cloud={@entry.cloud}
    repeats={@repeats}
  >
    for missed in @entry.missed {
      <p class="missed">"Missed “{missed.title}”, which added {missed.kind.risk}."</p>
    }
    <div class="result">
      <ThrownDice throw={@entry.throw}/>
      <span class="score">
        <b>{@entry.throw.total()}</b>
        " needing {goal_text(@entry.errand.goal)} ({@entry.odds.percent()}%)"
      </span>
      <span class="tag" class.good={@change < 0} class.bad={@change > 0}>
        "Cloud {signed(@change)}"
      </span>
    </div>
  </Frame>
}

pub view ThrownDice(throw: Throw) {
  <span class="thrown">
    for color in Color.all {
      if throw.face(color) is some(face) {
        <span data-die={color.name}><DieFace face={face}/></span>
      }
    }
  </span>
}
