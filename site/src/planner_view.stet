// The week at a glance, and the warnings about refills.
import icons { Icon }
import widgets/floating
import ./agenda { Appointment }
import ./calendar { day_names, turn_name, turns_a_day }
import ./dice { Color }
import ./errands { Errand }
import ./game
import ./planner { Status, Warning }
import ./week { Week }
import ./words { goal_text }

pub view Planner() {
  <section class="planner" aria-label="Planner">
    <Timeline/>
    <Warnings/>
  </section>
}

// The grid has a column for each turn.
view Timeline() {
  live turn = game.week.turn()
  var tapped: Errand? = none

  <div class="timeline">
    <div class="days" aria-hidden="true">
      for day, name in day_names key day {
        <span class.today={day == @turn / turns_a_day}>{name[..3]}</span>
      }
    </div>
    <ol class="bars">
      for appointment in game.week.agenda.appointments.sorted_by(it => it.opens) {
        <Bar
          appointment={appointment}
          class.tapped={@tapped == appointment.errand}
          on.pointerup={if event.touch or event.pen { @tapped = appointment.errand }}
        />
      }
    </ol>
    if not game.week.is_over() { <div class="now" style.--turn={@turn}></div> }
    if game.week.agenda.appointments.first_where(it => @tapped == it.errand) is some(appointment) {
      <TappedBar appointment={appointment} on.close={@tapped = none}/>
    }
  </div>
}

// A finger gets no tooltip, so this stands in for one. It's beside the whole timeline, where it
// can't get in the way of a tap on another bar.
view TappedBar(appointment: Appointment, on.close) {
  task close_on_tap_elsewhere {
    await Window.wait_for_press_outside(".bar, #tapped-bar")
    await on.close()
  }

  task close_on_scroll {
    await Window.wait_for(["scroll"])
    await on.close()
  }

  <floating.Panel
    id="tapped-bar"
    anchor={:element(".timeline")}
    placement={floating.Placement { align: :center }}
  >
    <p role="tooltip">{details(game.week, appointment)}</p>
  </floating.Panel>
}

table status_text(status: Status) -> Str {
  :upcoming => "not open yet"
  :open     => "open"
  :won(_)   => "went well"
  :lost(_)  => "flopped"
  :missed   => "missed"
}

fn details(week: Week, appointment: Appointment) -> Text {
  errand = appointment.errand
  "{errand.title}, {status_text(planner.status(week, appointment))}. Roll {goal_text(errand.goal)}, "
    + "from {turn_name(appointment.opens)} to {turn_name(appointment.due)}."
}

view Bar(appointment: Appointment, ...li) {
  live errand = appointment.errand
  live status = planner.status(game.week, appointment)
  live sentence = details(game.week, appointment)

  <li
    class="bar"
    class.big={@errand.kind == :big}
    data-status={status_text(@status)}
    data-tip={@sentence}
    aria-label={@sentence}
    tabindex="0"
    style.grid-column-start={appointment.opens + 1}
    style.grid-column-end={appointment.due + 2}
    ...
  >
    <span>{@errand.short_title}</span>
    match @status {
      :won(_) => <Icon name={icons.check}/>
      :lost(_) | :missed => <Icon name={icons.x}/>
      else => <Icon name={icons.flag}/>
    }
  </li>
}

view Warnings() {
  live warnings = planner.warnings(game.week)

  <div class="warnings">
    if game.week.is_over() {
      <h2>"No more deadlines"</h2>
      <p>"Your diary is below."</p>
    } else if @warnings.is_empty() {
      <h2><Icon name={icons.calendar_check}/>"No refill is out of reach"</h2>
      <Tip/>
    } else {
      <h2><Icon name={icons.triangle_alert}/>"Too few turns to reach a refill"</h2>
      <ul>
        for warning in @warnings key warning.appointment.errand { <WarningLine warning={warning}/> }
      </ul>
      if game.week.turn() == 0 { <Tip/> }
    }
  </div>
}

view Tip() {
  <p>
    "A die is worth draining if it has a 1, 2 or 3 left, and no more faces left than there are turns to spare. Roll those dice on trifles and sulks."
  </p>
}

view WarningLine(warning: Warning) {
  live spare = warning.appointment.spare_turns(game.week.turn())

  <li class="shortfall">
    <span>
      <b>"{warning.appointment.errand.short_title}: "</b>
      "{@spare.with_noun("turn", "turns")} to spare. "
    </span>
    for color in warning.stuck { <StuckDie color={color}/> }
  </li>
}

// Missing a refill only hurts if the faces that are left are bad ones, so a sour die stands out.
view StuckDie(color: Color) {
  live die = game.week.dice.die(color)

  <span class="tag" class.bad={@die.flavor() == :sour}>
    "{color.label} needs {@die.left.size.with_noun("roll", "rolls")}"
  </span>
}
