// The week at a glance, and the warnings about refills.
import icons { Icon }
import ./agenda { Appointment }
import ./calendar { day_names, turn_name, turns_a_day }
import ./dice { Color }
import ./game
import ./planner { Status, Warning }
import ./words { goal_text }

pub view Planner() {
  <section class="planner" aria-label="Planner">
    <Timeline/>
    <Warnings/>
  </section>
}

// The grid has a column for each turn.
view Timeline() {
  live turn = game.week.turn()

  <div class="timeline">
    <div class="days" aria-hidden="true">
      for day, name in day_names key day {
        <span class.today={day == @turn / turns_a_day}>{name[..3]}</span>
      }
    </div>
    <ol class="bars">
      for appointment in game.week.agenda.appointments.sorted_by(it => it.opens) {
        <Bar appointment={appointment}/>
      }
    </ol>
    if not game.week.is_over() { <div class="now" style.--turn={@turn}></div> }
  </div>
}

table status_text(status: Status) -> Str {
  :upcoming => "not open yet"
  :open     => "open"
  :won(_)   => "went well"
  :lost(_)  => "flopped"
  :missed   => "missed"
}

view Bar(appointment: Appointment) {
  live errand = appointment.errand
  live status = planner.status(game.week, appointment)
  live details = "{@errand.title}, {status_text(@status)}. Roll {goal_text(@errand.goal)}, "
    + "from {turn_name(appointment.opens)} to {turn_name(appointment.due)}."

  <li
    class="bar"
    class.big={@errand.kind == :big}
    data-status={status_text(@status)}
    data-tip={@details}
    aria-label={@details}
    tabindex="0"
    style.grid-column-start={appointment.opens + 1}
    style.grid-column-end={appointment.due + 2}
  >
    <span>{@errand.short_title}</span>
    match @status {
      :won(_) => <Icon name={icons.check}/>
      :lost(_) | :missed => <Icon name={icons.x}/>
      else => <Icon name={icons.flag}/>
    }
  </li>
}

view Warnings() {
  live warnings = planner.warnings(game.week)

  <div class="warnings">
    if game.week.is_over() {
      <h2>"No more deadlines"</h2>
      <p>"Your diary is below."</p>
    } else if @warnings.is_empty() {
      <h2><Icon name={icons.calendar_check}/>"No refill is out of reach"</h2>
      <Tip/>
    } else {
      <h2><Icon name={icons.triangle_alert}/>"Too few turns to reach a refill"</h2>
      <ul>
        for warning in @warnings key warning.appointment.errand { <WarningLine warning={warning}/> }
      </ul>
      if game.week.turn() == 0 { <Tip/> }
    }
  </div>
}

view Tip() {
  <p>
    "A die is worth draining if it has a 1, 2 or 3 left, and no more faces left than there are turns to spare. Roll those dice on trifles and sulks."
  </p>
}

view WarningLine(warning: Warning) {
  live spare = planner.spare_turns(game.week, warning.appointment)

  <li class="shortfall">
    <span>
      <b>"{warning.appointment.errand.short_title}: "</b>
      "{@spare.with_noun("turn", "turns")} to spare. "
    </span>
    for color in warning.stuck { <StuckDie color={color}/> }
  </li>
}

// Missing a refill only hurts if the faces that are left are bad ones, so a sour die stands out.
view StuckDie(color: Color) {
  live die = game.week.dice.die(color)

  <span class="tag" class.bad={@die.flavor() == :sour}>
    "{color.label} needs {@die.left.size.with_noun("roll", "rolls")}"
  </span>
}
