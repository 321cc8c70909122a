import ./examples { event, guessed, ids, known, slipped }

// Fifty cards, ten years apart.
fn decades(make: fn(Int) -> Card) -> List<Card> { List.filled_by(50, i => make(1400 + 10 * i)) }

fn dealt(cards: [Card], at_level: Level, seed: Int, margin: Margin = :twenty) -> Round {
  var rng = random.new(seed)
  drill(cards, at_level, 5, margin, edit rng)
}

fn years_covered(round: Round) -> Int {
  years = ids(round.cards()).sorted()
  years[years.size - 1] - years[0]
}

test "a new deck deals four cards, and no anchors" {
  round = dealt(decades(year => event(year)), 1, 7)
  expect round.row.is_empty() and round.hand.size == 4
}

test "the row closes in at every level, until its cards are next to each other" {
  cards = decades(year => known(year))
  covered = List.filled_by(8, step => years_covered(dealt(cards, step + 1, step)))
  expect covered.first_items(1).all(years => years >= 450)
  for step in 1..8 { expect covered[step] < covered[step - 1] }
  expect covered[7] == 70
}

// The claims only keep a row from being too wide. The most due card takes the nearest of the eight
// places, so a row may fall short by half of the gap between two.
test "a row among well-known cards fills its stretch" (seed: u16) {
  cards = decades(year => known(year))
  for step, stretch in [50, 44, 38, 32, 26, 20, 14, 8] {
    width = years_covered(dealt(cards, step + 1, seed)) / 10 + 1
    expect stretch - (stretch - 1) / 14 <= width <= stretch
  }
}

test "with few anchors the nearest are used, however far off they are" {
  anchors = [1400, 1410, 1420, 1430, 1440, 1450]
  cards = decades(year => {
    event(
      year,
      answers: if anchors.has(year) {
        [:right, :right]
      } else if year == 1890 {
        [:right]
      } else {
        []
      },
    )
  })

  expect ids(dealt(cards, 8, each(0..20)).anchors()) == [1420, 1430, 1440, 1450]
}

test "a card's place in the hand doesn't give its date away" {
  cards = decades(year => known(year))
  var earliest_at = List.filled(4, 0)
  for seed in 0..400 {
    earliest_at[
      dealt(cards, 1, seed).hand.find_min_by(card => card.id) else panic("it has cards")
    ] += 1
  }

  expect earliest_at.all(times => 70 <= times <= 130)
}

test "a missed card comes back, among anchors" (seed: u8) {
  cards = decades(year => if year == 1620 { slipped(year, "", :late, 9) } else { known(year) })
  round = dealt(cards, 8, seed)
  expect ids(round.hand).has(1620) and round.anchors().size == 4
}

test "no new cards come until the first four have settled" (seed: u8) {
  tried = [1400, 1500, 1510, 1890]
  cards = decades(year => event(year, answers: if tried.has(year) { [:right] } else { [] }))
  expect ids(dealt(cards, 1, seed).hand).sorted() == tried
}

test "of two anchors that are as near, the better known is chosen" {
  veteran = event(1520, answers: [:right, :right, :right])
  expect best_anchor([known(1500), event(1510), veteran], [], 1, :twenty) == 2
}

type Year = Int where 1500 <= it <= 1520

test "any deck gives a card to ask, and no card twice" (
  drawn: List<(Year, List<card.Answer>)>,
  at_level: Level,
  seed: u8,
) {
  var cards = List<Card>()
  for id, (year, answers) in drawn { cards.push(Card { ..event(year, answers: answers), id }) }

  while cards.size < 2 { cards.push(known(1510 + cards.size)) }

  round = dealt(cards, at_level, seed)
  expect round.hand.size >= 1 and round.cards().size >= 2
  expect Set.of(ids(round.cards())).size == round.cards().size
}

test "an anchor that a card has been missed against is asked next" {
  missed = Card { ..slipped(1620, "", :late, 10, passed: 1630), last_round: 4 }
  cards = decades(year => if year == 1620 { missed } else { known(year) })
  expect ids(dealt(cards, 8, 1).hand).has(1630)
}

test "an anchor that has had its hearing waits its turn again" {
  missed = Card { ..slipped(1620, "", :late, 10, passed: 1630), last_round: 3 }
  due = [2, 4].map(
    last_round => urgencies([missed, Card { ..known(1630), last_round }], 5, :twenty)[1]
  )
  expect due == [30, 1]
}

test "a missed card meets the anchor that it passed again, however far off that is" (seed: u8) {
  missed = slipped(1620, "", :late, 200, passed: 1820)
  cards = decades(year => if year == 1620 { missed } else { known(year) })
  expect ids(dealt(cards, 8, seed).anchors()).has(1820)
}

test "a card is never asked with nothing to compare it to" {
  missed = Card { ..slipped(1500, "", :late, 10, passed: 1510), last_round: 4 }
  round = dealt([missed, known(1510)], 1, 1)
  expect ids(round.cards()).sorted() == [1500, 1510]
}

fn barred(year: Int) -> Card { guessed(known(year), year + 100) }

test "barred cards aren't pinned, and don't hold back new ones" (at_level: Level, seed: u8) {
  cards = List.filled_by(30, i => {
    year = 1400 + 10 * (7 * i % 30)
    if i < 4 { known(year) } else if i < 16 { barred(year) } else { event(year) }
  })

  round = dealt(cards, at_level, seed)
  expect round.hand.any(card => card.is_new())
  expect round.anchors().all(card => card.estimate is none)
}

test "a drill asks the same cards if some of her anchors are barred" (at_level: Level, seed: u8) {
  // Eight unsettled cards only leave room for a new one if six others are settled.
  cards = decades(year => match year {
    1400..=1470 => Card { ..slipped(year, "", :late, 10, passed: 1500), last_round: 4 }
    1480..=1520 => Card { ..known(year), last_round: year / 10 % 5 }
    1880 | 1890 => known(year)
    else => event(year)
  })

  with_bars = cards.map(card => if 1500 <= card.id <= 1520 { guessed(card, 1000) } else { card })
  expect urgencies(with_bars, 5, :twenty) == urgencies(cards, 5, :twenty)
  expect ids(dealt(with_bars, at_level, seed).hand) == ids(dealt(cards, at_level, seed).hand)
}

test "a drill only pins cards whose years are within the margin" (seed: u8) {
  cards = decades(year => guessed(known(year), year + if year % 100 == 0 { 10 } else { 11 }))
  pinned = ids(dealt(cards, 8, seed, margin: :ten).anchors())
  expect pinned.size >= 3 and pinned.all(year => year % 100 == 0)
}
