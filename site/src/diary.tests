import test_tabs { BrowserTab, css, open_tab }
import ./dice { Color, Throw }
import ./helpers { tuesday_morning, week_at, week_of_trifles }
import ./page_helpers { faces_left, open_week, roll }

with test_tabs

test "the diary starts blank" {
  tab = open_tab("/")
  expect tab.texts(css(".so-far")) == ["nothing has happened yet. It is raining, but only on me."]
  expect tab.count(css(".blank")) == 4 and tab.count(css(".drawn")) == 0
}

test "the diary records each roll, its chance at the time, and the cloud day by day" {
  var week = tuesday_morning()
  week.play(:interview, Throw { cherry: 6, pear: 6, plum: 1 })
  tab = open_week(week)
  expect tab.texts(css(".diary .caption b")) == [
    "Make toast.", "Lose at chess.", "Play a sad record.", "Try the crossword.", "Job interview.",
  ]

  // The chances are 35 of 36, 5 of 25, 3 of 4, 11 of 12 and 15 of 36.
  expect tab.texts(css(".diary .score")) == [
    "4 needing 3 or more (97%)",
    "6 needing 5 or less (20%)",
    "3 needing 5 or less (75%)",
    "9 needing 6 or more (92%)",
    "13 needing 13 or more (42%)",
  ]
  expect tab.texts(css(".diary .tag"))
    == ["Cloud −1", "Cloud +1", "Cloud −2", "Cloud −1", "Cloud −14"]
  expect tab.texts(css(".diary .sound")) == ["DING!", "UH-OH!", "LA-LAAA!", "AHA!", "HIRED!"]
  expect tab.texts(css(".day-cloud")) == ["Cloud 100% → 97%", "Cloud 97% → 83%"]
  expect tab.texts(css(".so-far")) == ["in week 1, the cloud has shrunk by 17%."]
  expect tab.attribute(css(".strip:first-of-type li:nth-child(3) .comic"), "aria-label")
    == "Play a sad record, under a cloud of 98%"
}

test "the faces that the diary draws are the ones that the dice have lost" {
  tab = open_tab("/")
  roll(tab)
  for color in Color.all {
    shown = tab.attribute(css(".diary [data-die={color.name}] .face"), "aria-label")
    expect faces_left(tab, color) == [1, 2, 3, 4, 5, 6].filter(face => "{face}" != shown)
  }
}

fn toast_captions(tab: BrowserTab) -> List<Text> {
  tab.texts(css(".diary .caption"))
    .filter(text => text.starts_with("Make toast. "))
    .map(text => text.replace("Make toast. ", ""))
}

const good_toast: List<Text> = [
  "Golden. Ate it quickly, before it became soup.",
  "Both sides, evenly. I have peaked early.",
  "Dropped it, and it landed butter side up. Suspicious.",
]

test "toast that goes well four times has three captions and then the first, also after a reload" {
  tab = open_week(week_of_trifles())
  expect toast_captions(tab) == good_toast + good_toast[..1]
  captions = tab.texts(css(".diary .caption"))
  tab.reload()
  expect tab.texts(css(".diary .caption")) == captions
}

// Toast comes round every seven turns, when Plum shows 1, 2, 3 and 4.
test "each outcome has its own rotation, and the stage has the diary's caption" {
  tab = open_week(week_at(1, 22))
  expect toast_captions(tab) == [
    "Burnt and soggy at once. Better the toast than me.",
    "The smoke alarm and the cloud are now in talks.",
    good_toast[0],
    good_toast[1],
  ]
  expect tab.texts(css("#stage .caption")) == ["Make toast. {good_toast[1]}"]
}
