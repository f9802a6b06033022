// The week as a comic, with a strip of four panels for each day.
import ./art/furniture { Rainbow }
import ./art/panel { Panel }
import ./calendar { day_names, hour_of, turns_a_day }
import ./frame { PastFrame }
import ./report { verdict }
import ./week { Week, starting_cloud }
import ./words { shrinkage }

pub view Diary(week: Week) {
  <section id="diary" class="diary" aria-labelledby="diary-title">
    <header>
      <h2 id="diary-title">"Dear diary,"</h2>
      <p class="so-far">
        if week.turn() == 0 {
          "nothing has happened yet. It is raining, but only on me."
        } else {
          "in week {week.number}, the cloud has {shrinkage(week.cloud())}."
        }
      </p>
    </header>
    for day in 0..max(1, week.turn().ceil_div(turns_a_day)) {
      <Strip week={week} day={day}/>
    }
    if week.is_over() { <Epilogue cloud={week.cloud()}/> }
  </section>
}

view Strip(week: Week, day: Int) {
  live first = day * turns_a_day
  live end = @first + turns_a_day

  <article class="strip">
    <h3>
      <span class="day">{day_names[day]}</span>
      <span class="day-cloud">
        "Cloud {week.cloud_before(@first)}% → {week.cloud_before(min(@end, week.turn()))}%"
      </span>
    </h3>
    <ol>
      for turn in @first..@end {
        if turn < week.turn() {
          <li class="drawn"><PastFrame week={week} turn={turn}/></li>
        } else {
          <li class="blank">{hour_of(turn).name}</li>
        }
      }
    </ol>
  </article>
}

// The rainbow gains a band for each fifth of the cloud that has gone, or part of one.
view Epilogue(cloud: Int) {
  <figure class="epilogue drawn">
    <Panel
      place={:park}
      hour={:lunchtime}
      outcome={if verdict(cloud).is_good_news { :won } else { :pending }}
      cloud={cloud}
      label="The end, under a cloud of {cloud}%"
    >
      <Rainbow bands={max(0, starting_cloud - cloud).ceil_div(20)}/>
    </Panel>
    <figcaption>{verdict(cloud).remark}<b>"The end"</b></figcaption>
  </figure>
}
