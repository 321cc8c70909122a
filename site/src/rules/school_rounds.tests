import ./examples { event, guessed, ids, known, slipped }
import ./invented
import ./strays
import ./trainee

fn outsiders() -> List<Card> {
  [known(1300), known(1400), known(1480), known(1490), known(1495), known(1525), known(1900)]
}

fn shifted_fog() -> List<Card> {
  missed = [1510, 1520, 1530].map(
    year => slipped(year, "Fog", :early, 30, passed: 1480, also_passed: [1490])
  )
  missed + [known(1505, school: "Fog"), event(1540, school: "Fog")]
}

test "a school is rebuilt between the outside anchors on either side of it" {
  var rng = random.new(1)
  round = rebuild(outsiders() + shifted_fog(), "Fog", :twenty, edit rng)
  expect ids(round.anchors()) == [1490, 1495, 1525, 1900]
  expect ids(round.hand).sorted() == [1510, 1520, 1530, 1540]
}

test "a rebuild only asks a barred card if nothing else that a miss went past could test it" {
  for (barred, asked) in [
    ([1505, 1490].list(), [1510, 1520, 1530, 1540].list()),
    ([1505, 1490, 1480], [1490, 1510, 1520, 1530, 1540]),
  ] {
    cards =
      (outsiders() + shifted_fog()).map(it => if barred.has(it.id) { guessed(it, 1) } else { it })
    var rng = random.new(1)
    round = rebuild(cards, "Fog", :twenty, edit rng)
    expect ids(round.hand).sorted() == asked
    expect round.anchors().all(card => not barred.has(card.id))
  }
}

test "a rebuild needs a shift, and a date that she knows" {
  unknown = [event(1480), event(1490)]
  expect can_rebuild(unknown + shifted_fog(), "Fog", :twenty)
  expect not can_rebuild(unknown + shifted_fog().first_items(3), "Fog", :twenty)
  expect not can_rebuild(outsiders() + shifted_fog().last_items(3), "Fog", :twenty)
}

test "a miss is followed by its schoolmates, and a probe never by another" {
  mates = [known(1510, school: "Fog"), known(1520, school: "Fog")]
  cards = outsiders() + mates + [slipped(1530, "Fog", :early, 130)]
  var rng = random.new(1), finished = Round(:drill, [known(1400)], [event(1530, school: "Fog")])
  finished.place(1530, 0)

  var next = probe(cards, finished, :twenty, edit rng) else panic("there's a probe")
  expect next.purpose == :probe("Fog") and ids(next.hand).sorted() == [1510, 1520]
  next.place(1510, 0)
  expect probe(cards, next, :twenty, edit rng) is none

  finished.place(1530, 1)
  expect probe(cards, finished, :twenty, edit rng) is none
}

// The hand that's dealt after Fog's card for 1530 was put before 1400.
fn probed(cards: [Card], seed: Int = 1) -> List<Int>? {
  var rng = random.new(seed), finished = Round(:drill, [known(1400)], [event(1530, school: "Fog")])
  finished.place(1530, 0)
  ids((try probe(cards + [slipped(1530, "Fog", :early, 130)], finished, :twenty, edit rng)).hand)
}

fn mates(years: [Int]) -> List<Card> { years.map(year => known(year, school: "Fog")) }

test "a probe needs two schoolmates and two outside anchors, and a school that hasn't shifted" {
  two_anchors = [known(1400), known(1900)]
  expect probed(two_anchors + mates([1510, 1520]))?.sorted() == [1510, 1520]
  expect probed(two_anchors + mates([1510])) is none
  expect probed([known(1400)] + mates([1510, 1520])) is none

  slid = [1511, 1512, 1513, 1514].map(year => {
    slipped(year, "Fog", :early, 30, passed: 1480, also_passed: [1490])
  })

  expect probed(outsiders() + slid + mates([1510, 1520])) is none
  expect probed(outsiders() + slid.first_items(2) + mates([1510, 1520])) is not none
}

test "a probe asks the four schoolmates that have waited longest" {
  cards =
    mates([1501, 1502, 1503, 1504, 1505]).map(card => Card { ..card, last_round: 1510 - card.id })
  expect probed(outsiders() + cards)?.sorted() == [1502, 1503, 1504, 1505]
}

test "a rebuild of a large school takes its missed cards first" {
  untried = [1501, 1502, 1503, 1504].map(year => event(year, school: "Fog"))
  var rng = random.new(1)
  round = rebuild(outsiders() + untried + shifted_fog(), "Fog", :twenty, edit rng)
  expect ids(round.hand).sorted() == [1501, 1502, 1510, 1520, 1530]
}

test "a rebuild takes the misses that its notice counts before the school's other misses" {
  inside = [1501, 1502, 1503].map(year => slipped(year, "Fog", :late, 5, passed: 1510))
  counted = [1510, 1520, 1530, 1540].map(year => {
    slipped(year, "Fog", :early, 30, passed: 1480, also_passed: [1490])
  })

  var rng = random.new(1)
  round = rebuild(outsiders() + inside + counted, "Fog", :twenty, edit rng)
  expect ids(round.hand).sorted() == [1501, 1510, 1520, 1530, 1540]
}

// Five of Fog's cards, each of which went past the card that's ten years after it.
fn scattered_fog(make: fn(Int) -> Card) -> List<Card> {
  [1500, 1520, 1540, 1560, 1580].flat_map(year => {
    [slipped(year, "Fog", :late, 10, passed: year + 10), make(year + 10)].list()
  })
}

test "a rebuild asks fewer cards when their testers and two anchors wouldn't fit" {
  var rng = random.new(1)
  unpinned = scattered_fog(year => event(year))
  round = rebuild([known(1400), known(1900)].list() + unpinned, "Fog", :twenty, edit rng)
  expect ids(round.anchors()) == [1400, 1900]
  expect ids(round.hand).sorted() == [1500, 1510, 1520, 1530, 1540, 1550]

  one_anchor = rebuild([known(1400)].list() + unpinned, "Fog", :twenty, edit rng)
  expect one_anchor.row.size == 1 and one_anchor.hand.size == 8

  pinned = rebuild(outsiders() + scattered_fog(year => known(year)), "Fog", :twenty, edit rng)
  expect ids(pinned.anchors()) == [1510, 1530, 1550, 1570]
  expect ids(pinned.hand).sorted() == [1500, 1520, 1540, 1560]
}

test "misses share a tester where they can, so that all five are asked" {
  missed = [1500, 1510, 1520, 1530, 1540].map(year => {
    slipped(year, "Fog", :late, 5, passed: 1600, also_passed: [year + 5])
  })

  nearer = missed.map(card => event(card.id + 5))
  var rng = random.new(1)
  round = rebuild(outsiders() + missed + nearer + [event(1600)], "Fog", :twenty, edit rng)
  expect ids(round.hand).sorted() == [1500, 1510, 1520, 1530, 1540, 1600] and round.row.size == 3
}

test "a second reading asks what was confused and no more, and as much of that as fits" {
  tin = [1600, 1610, 1620, 1630, 1640].map(year => known(year, school: "Tin"))
  fog = [1500, 1510, 1520, 1530].map(year => {
    slipped(year, "Fog", :late, 90, passed: 1600, also_passed: [1610, 1620, 1630])
  })

  rest = tin.list() + [slipped(1540, "Fog", :late, 90, passed: 1900), event(1550, school: "Fog")]
  var rng = random.new(1)
  for (anchors, pinned, asked) in [
    (outsiders(), [1495, 1900].list(), [1500, 1510, 1520].list()),
    ([known(1400)].list(), [1400].list(), [1500, 1510, 1520, 1530].list()),
  ] {
    cards = anchors + fog + rest
    round = rebuild_rival(cards, "Fog", :twenty, edit rng) else panic("it can be rebuilt")
    expect round.purpose == :rebuild("Tin") and ids(round.anchors()) == pinned
    expect ids(round.hand).sorted() == asked + [1600, 1610, 1620, 1630]
  }
}

test "a school's cards are dealt in any order, so that the hand doesn't give their dates away" {
  cards = outsiders() + mates([1505, 1510, 1520])
  expect Set.of(List.filled_by(60, seed => probed(cards, seed: seed) else [])).size == 6
}

// Plays Orrevane until a school is reported. It gives the school and which way it's out, and then
// the other reading of the same rows, if the page would offer one.
fn first_finding(seed: Int, error: fn(Card) -> Int) -> List<Text> {
  var deck = invented.orrevane()
  for round in 0..50 {
    deck.deal(100 * seed + round)
    trainee.play_round(edit deck, card => card.span.middle() + error(card))
    school = shifts.shifted_schools(deck.cards).first() else continue
    way = school.shift?.direction else panic("it has shifted")
    var readings: List<Text> = ["{school.name} {way.name}"]
    if second_reading.rival_of(school, deck.cards) is some(rival) {
      readings.push("{rival} {way.opposite().name}")
    }

    return readings
  }

  []
}

// In a few runs the fault only ever shows on two cards of each school, which isn't enough to call.
test "a school that's 70 years out is nearly always found, and is always among the readings" {
  set_time_limit(120s)

  var found = 0
  for (name, years, truth) in [
    ("Harbor School", -70, "Harbor School early"),
    ("Harbor School", 70, "Harbor School late"),
    ("Salt Painters", 70, "Salt Painters late"),
    ("Fog Painters", -70, "Fog Painters early"),
  ] {
    for seed in 0..15 {
      readings = first_finding(seed, card => if card.school == name { years } else { 0 })
      expect readings.is_empty() or readings.has(truth)
      found += Int(not readings.is_empty())
    }
  }

  expect found >= 54
}

test "for a trainee who learns nothing, no rebuild of the school that moved clears its notice" {
  set_time_limit(120s)

  var rebuilds = 0
  for seed in 0..30 {
    var deck = invented.orrevane()
    for round in 0..50 {
      deck.deal(100 * seed + round)
      trainee.play_round(edit deck, card => harbor_early(card))
      school = shifts.shifted_schools(deck.cards).first() else continue
      if school.name == "Harbor School" {
        deck.rebuild(school.name, round)
      } else {
        deck.rebuild_rival(school.name, round)
      }

      expect deck.stage is :studying(dealt) and dealt.purpose == :rebuild("Harbor School")
      trainee.play_round(edit deck, card => harbor_early(card))
      expect (seed, shifts.shifted_schools(deck.cards).is_empty()) == (seed, false)
      rebuilds += 1
      break
    }
  }

  expect rebuilds >= 25
}

fn harbor_early(card: Card) -> Int {
  card.span.middle() - 70 * Int(card.school == "Harbor School")
}

test "one card that she has wrong never gets a school blamed" {
  for seed in 0..10 {
    found = first_finding(seed, card => if card.title == "Fleet Becalmed" { -120 } else { 0 })
    expect found.is_empty()
  }
}

test "no school is blamed when any one of the cards is 120 years out, either way" {
  set_time_limit(120s)

  for id in 1..=48 {
    for years in [-120, 120] {
      found = first_finding(id, card => if card.id == id { years } else { 0 })
      expect (id, years, found.join(" or ")) == (id, years, "")
    }
  }
}

test "the sample trainee has both her faults found, and a clean rebuild clears the shift" {
  var deck = trainee.sample()
  expect shifts.shifted_schools(deck.cards).map(school => school.name) == ["Harbor School"]
  expect strays.missed_as(deck.cards, :stray).map(card => card.title) == ["Hill, Possibly"]

  deck.rebuild("Harbor School", 1)
  trainee.play_round(edit deck, card => card.span.middle())
  expect shifts.shifted_schools(deck.cards).is_empty()
}
