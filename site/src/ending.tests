import random
import test_tabs { BrowserTab, css, wait }
import ./dice { Color }
import ./helpers { finished_week, week_at, week_of_trifles }
import ./hint { hint_for }
import ./page_helpers { open_week, panels, roll, save_week, saved_week }

with test_tabs

test "the ending sums up the week" {
  tab = open_week(finished_week())
  expect tab.texts(css("#verdict")) == ["Severe weather"]
  expect tab.texts(css(".outcome")) == ["The cloud has grown by 24%."]
  expect tab.texts(css(".ending dd")) == ["1 of 4", "0.4", "1 of 5", "14 of 18"]
  expect panels(tab) == 28 and tab.count(css(".epilogue")) == 1
  expect tab.count(css("#roll")) == 0
}

// Follows the hints through the first week, with other luck each time, until it ends with this
// cloud.
fn week_ending_with(cloud: Int) -> Week {
  var rng = random.new(1)
  for _ in 0..1000 {
    var week = Week(1)
    while not week.is_over() {
      (errand, hand) =
        hint_for(week).map(it => (it.errand, it.hand)) else (week.pastimes()[0], Color.all)
      week.play(errand, rng.choice(week.dice.throws(hand)) else panic("no throw"))
    }

    if week.cloud() == cloud { return week }
  }

  panic("no week ended with this cloud")
}

test "the verdict changes after 35% and after 65%, which is the last that the sulker cheers" {
  (cloud, title, pose) = each(
    (35, "Sunny intervals", "won"),
    (36, "Scattered showers", "won"),
    (65, "Scattered showers", "won"),
    (66, "Persistent drizzle", "pending"),
  )
  tab = open_week(week_ending_with(cloud))
  expect tab.texts(css(".meter")) == ["Cloud: {cloud}%"] and tab.texts(css("#verdict")) == [title]
  expect tab.attribute(css(".epilogue .sulker"), "data-outcome") == pose
}

fn listed_fates(tab: BrowserTab) -> List<Text> {
  tab.texts(css(".fates tbody td")).chunks(4).map(cells => cells.join(" | ").trim())
}

test "the ending lists the nine errands by deadline, with their chances and what was rushed" {
  tab = open_week(week_of_trifles())
  expect listed_fates(tab) == [
    "See the dentist | Won | 84% |",
    "Job interview | Flopped | 27% | Rushed: 56% drained",
    "Build a bookcase | Missed | – |",
    "Wedding speech | Missed | – |",
    "Get a haircut | Missed | – |",
    "Driving test | Missed | – |",
    "Mail a parcel | Missed | – |",
    "Take the cat to the vet | Missed | – |",
    "Cake contest | Missed | – |",
  ]
  expect tab.texts(css(".ending dl > div > *"))[..4]
    == ["Big deals won", "0 of 4", "Big deals expected", "0.3"]
}

// The speech was tried before the bookcase, and with one die.
test "a rushed errand may have been won, and its chance is that of the dice that were thrown" {
  expect listed_fates(open_week(finished_week()))[..4] == [
    "See the dentist | Missed | – |",
    "Job interview | Won | 42% |",
    "Build a bookcase | Won | 80% | Rushed: 90% drained",
    "Wedding speech | Flopped | 0% | Rushed: 83% drained",
  ]
}

test "the ending fits a phone, with all of its list" {
  tab = open_week(week_of_trifles())
  tab.resize(360, 740)
  expect not tab.overflows_horizontally(css("html"))
    and not tab.overflows_horizontally(css(".fates"))
}

test "the chart follows the cloud, and marks the big deals" {
  week = finished_week()
  tab = open_week(week)
  points = (tab.attribute(css("polyline"), "points") else "").split(' ').list()
  expect points.size == 29

  // The cloud peaks at its final 124, so 100 is 120 units above the axis at 150, and 83 is 100.
  expect points[0] == "0,30" and points[5] == "125,50" and points[28] == "700,0"
  expect tab.texts(css(".mark")) == ["Interview", "Speech"]
  expect tab.attribute(css(".mark.won"), "transform") == "translate(125 50)"
}

test "the week can be copied for a friend" {
  tab = open_week(finished_week())
  tab.click("Copy my week")
  lines = (tab.copied() else "").lines()
  expect lines[..3] == ["Use Up the Bad Luck, week 1", "🌞💧🌞🌞 Mon", "🌈⚡🌞💧 Tue"]
  expect lines.size == 10 and lines[8] == "Severe weather: the cloud has grown by 24%."
  expect lines[9] == "Play this week: https://page.test/?week=1"
}

test "what's said about a postcard goes with its week, and doesn't come back at the next ending" {
  tab = open_week(week_at(1, 28))
  tab.click("Copy my week")
  expect tab.has_text(css(".toast"), "Copied. Go and tell someone.")
  tab.click("Start week 2")
  tab.click("Tear it out")
  expect tab.count(css(".toast")) == 0
  wait(1m)
  save_week(tab, week_at(2, 28))
  expect tab.count(css(".toast")) == 0
}

test "a postcard's link has the page's address and the postcard's own week, and nothing else" {
  tab = open_week(week_at(7, 28))
  tab.visit("/?from=chat")
  tab.click("Read the diary")
  expect tab.address() == "/?from=chat#diary"
  tab.click("Copy my week")
  lines = (tab.copied() else "").lines()
  expect lines[0] == "Use Up the Bad Luck, week 7"
  expect lines[9..] == ["Play this week: https://page.test/?week=7"]
}

// Each turn wins the most urgent errand that can be won, with the lowest total that will do.
fn charmed_week() -> Week {
  var week = Week(1)
  while not week.is_over() {
    throws = week.dice.throws(Color.all).sorted_by(throw => throw.total())
    errands = week.open_appointments().map(it => it.errand) + week.pastimes()
    errand = errands.first_where(it => week.odds(it, Color.all).wins > 0) else week.pastimes()[0]
    week.play(errand, throws.first_where(throw => errand.goal.is_met(throw.total())) else throws[0])
  }

  week
}

test "a week that only equals the driest isn't called a record" {
  tab = open_week(finished_week(), best_cloud: 124)
  expect tab.texts(css(".outcome"))
    == ["The cloud has grown by 24%. Your driest week ended at 124%."]
}

test "a week that wins everything ends with a wisp, a whole rainbow and a record" {
  tab = open_week(charmed_week(), best_cloud: 40)
  expect tab.texts(css("#verdict")) == ["Clear skies"]
  expect tab.texts(css(".outcome"))
    == ["The cloud has shrunk to a wisp. That's your driest week yet."]
  tallies = tab.texts(css(".ending dd"))
  expect tallies[0] == "4 of 4" and tallies[2] == "5 of 5"
  expect tab.count(css(".epilogue .band")) == 5 and tab.count(css(".epilogue .rain")) == 0
}

test "a week that ends with no cloud stays, until the player says yes to the next" {
  var week = Week(1)
  for entry in charmed_week().diary[..27] { week.play(entry.errand, entry.throw) }
  tab = open_week(week)
  tab.click(css("#errand-{week.pastimes()[0].name}"))
  expect tab.texts(css(".meter")) == ["Cloud: 0%"] and tab.texts(css(".forecast b")) == ["100%:"]
  roll(tab)
  for _ in 0..2 {
    wait(10m)
    tab.click("Start week 2")
    tab.click("Not yet")
    expect tab.texts(css("#verdict")) == ["Clear skies"] and panels(tab) == 28
    expect tab.texts(css(".meter")) == ["Cloud: 0%"]
    tab.reload()
  }

  tab.click("Start week 2")
  tab.click("Tear it out")
  expect saved_week(tab) == Week(2)
}
