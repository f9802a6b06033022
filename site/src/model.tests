// Plays whole weeks on the page, and compares each turn with a plain model of README.md's rules.
// The model shares the week's deal and the errands' goals with the game, and none of its code.
import random
import test_tabs { BrowserTab, css }
import ./agenda { Agenda, Appointment }
import ./dice { Color }
import ./errands { Errand, Kind }
import ./page_helpers { faces_left, open_week, roll }
import ./week { Week }

with test_tabs

// `faces` has what each die has left, and `pending` the appointments that are still to come.
data Model { faces: List<List<Int>>, pending: List<Appointment>, turn: Int = 0, cloud: Int = 100 }

const full_die: List<Int> = [1, 2, 3, 4, 5, 6]

// What success and failure add to the cloud.
table stakes(kind: Kind) -> (Int, Int) {
  :big    => (-18, 10)
  :chore  => (-6, 4)
  :trifle => (-1, 1)
  :sulk   => (-2, 1)
}

fn wins(errand: Errand, total: Int) -> Bool {
  match errand.goal {
    :at_least(lowest) => total >= lowest
    :at_most(highest) => total <= highest
  }
}

fn Model.open(self) -> List<Appointment> { @pending.filter(it => it.opens <= @turn) }

fn Model.chance(self, errand: Errand, hand: [Color]) -> Text {
  var totals: List<Int> = [0]
  for color in hand {
    totals = totals.flat_map(total => @faces[Int(color)].map(face => total + face))
  }

  percent = 100.0 * F64(totals.count(total => wins(errand, total))) / F64(totals.size)
  rounded = if 0.0 < percent < 100.0 { percent.round().clamp(1.0, 99.0) } else { percent }
  "{rounded.to_fixed(0)}%"
}

// This looks at the appointments that haven't opened too.
fn Model.warnings(self) -> List<Text> {
  var pieces = List<Text>()
  for it in @pending {
    spare = it.due - @turn
    stuck = Color.all.filter(color => if spare == 0 {
      @faces[Int(color)] != full_die
    } else {
      spare < @faces[Int(color)].size
    })

    if stuck.is_empty() { continue }
    pieces.push("{it.errand.short_title}: {spare.with_noun("turn", "turns")} to spare.")
    for color in stuck {
      rolls = @faces[Int(color)].size
      pieces.push("{color.label} needs {rolls} {if rolls == 1 { "roll" } else { "rolls" }}")
    }
  }

  pieces
}

// Returns the errands that were missed.
fn Model.play(edit self, errand: Errand, shown: [(Color, Int)]) -> List<Errand> {
  for (color, face) in shown {
    edit left = @faces[Int(color)]
    left.remove(left.find(face) else panic("{color.label} showed {face} again before it refilled"))
    if left.is_empty() { left = full_die }
  }

  (reward, risk) = stakes(errand.kind)
  @cloud = max(0, @cloud + if wins(errand, shown.sum(it => it.1)) { reward } else { risk })
  @turn += 1

  turn = @turn
  @pending.retain(it => it.errand != errand)
  missed = @pending.filter(it => it.due < turn).map(it => it.errand)
  @pending.retain(it => it.due >= turn)
  @cloud += missed.sum(it => stakes(it.kind).1)
  missed
}

fn listed_errands(tab: BrowserTab) -> List<Errand> {
  tab.texts(css(".errand .title"))
    .map(title => Errand.all.first_where(it => it.title == title) else panic("no such errand"))
}

fn shown_faces(tab: BrowserTab) -> List<(Color, Int)> {
  var shown = List<(Color, Int)>()
  for color in Color.all {
    face = css("#stage [data-die={color.name}] .face")
    if tab.count(face) > 0 {
      shown.push((color, tab.attribute(face, "aria-label")?.to_int() else panic("no face")))
    }
  }

  shown
}

test "on every turn of a week, the page shows what a plain model says" {
  set_time_limit(120s)
  number = each(1, 2, 7, 40)
  var rng = random.new(number), hand: List<Color> = Color.all
  var model = Model {
    faces: List.filled(3, full_die),
    pending: Agenda.for_week(number).appointments,
  }

  tab = open_week(Week(number))

  while model.turn < 28 {
    // The hand is any of the seven that have a die in them.
    bits = 1 + rng.below(7)
    wanted = Color.all.filter(color => ((bits >> Int(color)) & 1) == 1)
    for color in Color.all {
      if wanted.has(color) != hand.has(color) { tab.click(css("#die-{color.name}")) }
    }

    hand = wanted
    listed = listed_errands(tab)
    expect listed[..listed.size - 2] == model.open().map(it => it.errand)
    expect listed[listed.size - 2..].map(it => it.kind) == [:trifle, :sulk]
    expect tab.texts(css(".chance")) == listed.map(errand => model.chance(errand, hand))
    expect tab.texts(css(".shortfall > *")) == model.warnings()

    // Two turns in three go on a trifle or a sulk, so that some deadlines are missed.
    errand = listed[
      if rng.below(3) == 0 { rng.below(listed.size) } else { listed.size - 1 - rng.below(2) }
    ]
    chance = model.chance(errand, hand)
    tab.click(css("#errand-{errand.name}"))
    expect tab.texts(css(".forecast b")) == ["{chance}:"]
    roll(tab)
    if rng.below(5) == 0 {
      tab.reload()
      hand = Color.all
    }

    shown = shown_faces(tab)
    expect shown.map(it => it.0) == wanted
    expect tab.texts(css("#stage .score"))[0].ends_with("({chance})")
    missed = model.play(errand, shown)
    expect tab.texts(css("#stage .missed"))
      == missed.map(it => "Missed “{it.title}”, which added {stakes(it.kind).1}.")
    expect tab.texts(css(".meter")) == ["Cloud: {model.cloud}%"]
    if model.turn < 28 {
      for color in Color.all {
        expect faces_left(tab, color).map(face => Int(face)) == model.faces[Int(color)]
      }
    }
  }

  expect model.pending.is_empty() and tab.is_visible("Start week {number + 1}")
}
