// Plays whole weeks on the page, and compares each turn with a plain model of README.md's rules.
// The model shares the week's deal and the errands' goals with the game, and none of its code.
import random { Rng }
import test_tabs { BrowserTab, css }
import ./agenda { Agenda, Appointment }
import ./dice { Color }
import ./errands { Errand, Kind }
import ./hint { hint_for }
import ./page_helpers { faces_left, open_week, roll }
import ./week { Week }

with test_tabs

// `faces` has what each die has left, and `pending` the appointments that are still to come.
data Model { faces: List<List<Int>>, pending: List<Appointment>, turn: Int = 0, cloud: Int = 100 }

const full_die: List<Int> = [1, 2, 3, 4, 5, 6]

// What success and failure add to the cloud.
table stakes(kind: Kind) -> (Int, Int) {
  :big    => (-18, 10)
  :chore  => (-6, 4)
  :trifle => (-1, 1)
  :sulk   => (-2, 1)
}

fn wins(errand: Errand, total: Int) -> Bool {
  match errand.goal {
    :at_least(lowest) => total >= lowest
    :at_most(highest) => total <= highest
  }
}

fn Model.open(self) -> List<Appointment> { @pending.filter(it => it.opens <= @turn) }

fn Model.totals(self, hand: [Color]) -> List<Int> {
  var totals: List<Int> = [0]
  for color in hand {
    totals = totals.flat_map(total => @faces[Int(color)].map(face => total + face))
  }

  totals
}

fn Model.exact_chance(self, errand: Errand, hand: [Color]) -> F64 {
  totals = @totals(hand)
  F64(totals.count(total => wins(errand, total))) / F64(totals.size)
}

// Two chances that are closer than this differ only by a float's error.
const hair = 1e-10

fn rounded(number: F64) -> Int { (number + hair).round().to_int() else panic("not a number") }

fn percent(chance: F64) -> Int {
  if hair < chance < 1.0 - hair {
    rounded(100.0 * chance).clamp(1, 99)
  } else {
    rounded(100.0 * chance)
  }
}

fn Model.chance(self, errand: Errand, hand: [Color]) -> Text {
  "{percent(@exact_chance(errand, hand))}%"
}

fn is_worth_draining(faces: [Int], spare: Int) -> Bool {
  (faces.has(1) or faces.has(2) or faces.has(3)) and faces.size <= spare
}

// Drains a die in every possible order, and adds up how often each face is then rolled on the
// errand.
fn drain(faces: [Int], spare: Int, chance: F64, edit ends: [F64; 7]) {
  for face in faces {
    if is_worth_draining(faces, spare) {
      rest = if faces.size == 1 { full_die } else { faces.filter(other => other != face) }
      drain(rest, spare - 1, chance / F64(faces.size), edit ends)
    } else {
      ends[face] += chance / F64(faces.size)
    }
  }
}

// The drained chance, if it's shown.
fn Model.drained(self, it: Appointment) -> Int? {
  var ends = [[0.0; 7]; 3], chance = 0.0
  for at, faces in @faces { drain(faces, it.due - @turn, 1.0, edit ends[at]) }
  for a in 1..=6 {
    for b in 1..=6 {
      for c in 1..=6 {
        if wins(it.errand, a + b + c) { chance += ends[0][a] * ends[1][b] * ends[2][c] }
      }
    }
  }

  if percent(chance) > percent(@exact_chance(it.errand, Color.all)) {
    percent(chance)
  } else {
    none
  }
}

fn Model.is_ready(self, it: Appointment) -> Bool {
  it.opens <= @turn and @drained(it) is none and @chance(it.errand, Color.all) != "0%"
}

fn Model.outlook(self, it: Appointment) -> Text {
  if @drained(it) is some(shown) { return "{shown}% if you drain first" }
  if @is_ready(it) { "Ready: draining won't help" } else { "Draining won't help" }
}

fn Model.hint(self, trifle: Errand, sulk: Errand) -> (Errand, List<Color>)? {
  next = try @pending.min_by(it => it.due)
  big_deal = @pending.filter(it => it.errand.kind == :big and @is_ready(it)).min_by(it => it.due)
  if next.due == @turn { return (next.errand, Color.all) }
  if big_deal is some(it) { return (it.errand, Color.all) }
  if @is_ready(next) { return (next.errand, Color.all) }

  var hand = Color.all.filter(color => is_worth_draining(@faces[Int(color)], next.due - @turn))
  if hand.is_empty() {
    hand = Color.all.sorted_by(color => 60 * @faces[Int(color)].sum() / @faces[Int(color)].size)
    hand.truncate(1)
  }

  (if @growth(sulk, hand) < @growth(trifle, hand) { sulk } else { trifle }, hand)
}

// What the errand adds to the cloud, over all of the hand's throws.
fn Model.growth(self, errand: Errand, hand: [Color]) -> Int {
  (reward, risk) = stakes(errand.kind)
  @totals(hand).sum(total => if wins(errand, total) { reward } else { risk })
}

// This looks at the appointments that haven't opened too.
fn Model.warnings(self) -> List<Text> {
  var pieces = List<Text>()
  for it in @pending {
    spare = it.due - @turn
    stuck = Color.all.filter(color => if spare == 0 {
      @faces[Int(color)] != full_die
    } else {
      spare < @faces[Int(color)].size
    })

    if stuck.is_empty() { continue }
    pieces.push("{it.errand.short_title}: {spare.with_noun("turn", "turns")} to spare.")
    for color in stuck {
      rolls = @faces[Int(color)].size
      pieces.push("{color.label} needs {rolls} {if rolls == 1 { "roll" } else { "rolls" }}")
    }
  }

  pieces
}

// Returns the errands that were missed.
fn Model.play(edit self, errand: Errand, shown: [(Color, Int)]) -> List<Errand> {
  for (color, face) in shown {
    edit left = @faces[Int(color)]
    left.remove(left.find(face) else panic("{color.label} showed {face} again before it refilled"))
    if left.is_empty() { left = full_die }
  }

  (reward, risk) = stakes(errand.kind)
  @cloud = max(0, @cloud + if wins(errand, shown.sum(it => it.1)) { reward } else { risk })
  @turn += 1

  turn = @turn
  @pending.retain(it => it.errand != errand)
  missed = @pending.filter(it => it.due < turn).map(it => it.errand)
  @pending.retain(it => it.due >= turn)
  @cloud += missed.sum(it => stakes(it.kind).1)
  missed
}

// Any of the seven hands that have a die in them.
fn any_hand(edit rng: Rng) -> List<Color> {
  bits = 1 + rng.below(7)
  Color.all.filter(color => ((bits >> Int(color)) & 1) == 1)
}

fn listed_errands(tab: BrowserTab) -> List<Errand> {
  tab.texts(css(".errand .title"))
    .map(title => Errand.all.first_where(it => it.title == title) else panic("no such errand"))
}

fn shown_faces(tab: BrowserTab) -> List<(Color, Int)> {
  var shown = List<(Color, Int)>()
  for color in Color.all {
    face = css("#stage [data-die={color.name}] .face")
    if tab.count(face) > 0 {
      shown.push((color, tab.attribute(face, "aria-label")?.to_int() else panic("no face")))
    }
  }

  shown
}

test "on every turn of a week, the page shows what a plain model says" {
  set_time_limit(120s)
  number = each(1, 2, 7, 40)
  var rng = random.new(number), hand: List<Color> = Color.all
  var model = Model {
    faces: List.filled(3, full_die),
    pending: Agenda.for_week(number).appointments,
  }

  tab = open_week(Week(number))

  // The ending's row for each errand that's been tried, and the big deals that it expects.
  var fates = Map<Errand, List<Text>>(), expected = 0.0

  while model.turn < 28 {
    listed = listed_errands(tab)
    tab.press("h")
    if model.hint(listed[listed.size - 2], listed[listed.size - 1]) is some((hinted, dice)) {
      expect tab.texts(css(".errand[aria-pressed=true] .title")) == [hinted.title]
      hand = dice
    } else {
      expect tab.has_text(css("#hint-sentence"), "No deadline is left")
    }

    expect tab.texts(css(".die[aria-pressed=true] strong")) == hand.map(color => copy color.label)

    wanted = any_hand(edit rng)
    for color in Color.all {
      if wanted.has(color) != hand.has(color) { tab.click(css("#die-{color.name}")) }
    }

    hand = wanted
    expect listed[..listed.size - 2] == model.open().map(it => it.errand)
    expect listed[listed.size - 2..].map(it => it.kind) == [:trifle, :sulk]
    expect tab.texts(css(".chance")) == listed.map(errand => model.chance(errand, hand))
    expect tab.texts(css(".outlook")) == model.open().map(it => model.outlook(it))
    expect tab.texts(css(".shortfall > *")) == model.warnings()

    // Two turns in three go on a trifle or a sulk, so that some deadlines are missed.
    errand = listed[
      if rng.below(3) == 0 { rng.below(listed.size) } else { listed.size - 1 - rng.below(2) }
    ]
    chance = model.chance(errand, hand)
    tab.click(css("#errand-{errand.name}"))
    expect tab.texts(css(".forecast b")) == ["{chance}:"]
    roll(tab)
    if rng.below(5) == 0 {
      tab.reload()
      hand = Color.all
    }

    shown = shown_faces(tab)
    expect shown.map(it => it.0) == wanted
    expect tab.texts(css("#stage .score"))[0].ends_with("({chance})")
    if errand.kind == :big { expected += model.exact_chance(errand, wanted) }
    if model.open().first_where(it => it.errand == errand) is some(it) {
      fates[errand] = [
        if wins(errand, shown.sum(die => die.1)) { "Won" } else { "Flopped" },
        chance,
        if model.drained(it) is some(drained) { "Rushed: {drained}% drained" } else { "" },
      ]
    }

    missed = model.play(errand, shown)
    expect tab.texts(css("#stage .missed"))
      == missed.map(it => "Missed “{it.title}”, which added {stakes(it.kind).1}.")
    expect tab.texts(css(".meter")) == ["Cloud: {model.cloud}%"]
    if model.turn < 28 {
      for color in Color.all {
        expect faces_left(tab, color).map(face => Int(face)) == model.faces[Int(color)]
      }
    }
  }

  expect model.pending.is_empty() and tab.is_visible("Start week {number + 1}")
  var cells = List<Text>()
  for it in Agenda.for_week(number).appointments.sorted_by(it => it.due) {
    cells.push(it.errand.title)
    cells.extend(fates.get(it.errand) else ["Missed", "–", ""])
  }

  expect tab.texts(css(".fates tbody td")) == cells
  expect tab.texts(css(".ending dd"))[1] == (F64(rounded(10.0 * expected)) / 10.0).to_fixed(1)
}

// This reaches far more positions than the page has time for. Half of the turns follow the hint.
test "through many more weeks, the drained chances and the hints are the model's" {
  set_time_limit(120s)
  var rng = random.new(1)
  for number in 1..=300 {
    var week = Week(number)
    var model = Model { faces: List.filled(3, full_die), pending: week.agenda.appointments }
    while model.turn < 28 {
      for it in model.open() { expect week.drained_chance(it.errand) == model.drained(it) }
      hint = model.hint(week.pastimes()[0], week.pastimes()[1])
      expect hint_for(week).map(it => (it.errand, it.hand)) == hint

      own_choice = (week.pastimes()[rng.below(2)], any_hand(edit rng))
      (errand, hand) = if rng.below(2) == 0 { hint else own_choice } else { own_choice }
      throw = rng.choice(week.dice.throws(hand)) else panic("no throw")
      week.play(errand, throw)
      _ = model.play(errand, hand.map(color => (color, Int(throw.face(color) else 0))))
    }
  }
}
