// The week as a comic, with a strip of four panels for each day.
import ./calendar { day_names, hour_of, turns_a_day }
import ./frame { PastFrame }
import ./week { Week }
import ./words { shrinkage }

pub view Diary(week: Week) {
  <section id="diary" class="diary" aria-labelledby="diary-title">
    <header>
      <h2 id="diary-title">"Dear diary,"</h2>
      <p class="so-far">
        if week.turn() == 0 {
          "nothing has happened yet. It is raining, but only on me."
        } else {
          "in week {week.number}, the cloud has {shrinkage(week.cloud())}."
        }
      </p>
    </header>
    for day in 0..max(1, week.turn().ceil_div(turns_a_day)) {
      <Strip week={week} day={day}/>
    }
  </section>
}

view Strip(week: Week, day: Int) {
  live first = day * turns_a_day
  live end = @first + turns_a_day

  <article class="strip">
    <h3>
      <span class="day">{day_names[day]}</span>
      <span class="day-cloud">
        "Cloud {week.cloud_before(@first)}% → {week.cloud_before(min(@end, week.turn()))}%"
      </span>
    </h3>
    <ol>
      for turn in @first..@end {
        if turn < week.turn() {
          <li class="drawn"><PastFrame week={week} turn={turn}/></li>
        } else {
          <li class="blank">{hour_of(turn).name}</li>
        }
      }
    </ol>
  </article>
}
