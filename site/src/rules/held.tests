import random
import ./card { Answer, Direction, Miss }
import ./deck { Deck }
import ./examples { after_row, event, known, slipped }
import ./span { Span }
import ./trainee

// Fog's three cards went past the anchors 1600 and 1650, but 1510 only went past the nearer.
fn late_fog() -> List<Card> {
  [
    slipped(1510, "Fog", :late, 90, passed: 1600),
    slipped(1520, "Fog", :late, 130, passed: 1650, also_passed: [1600]),
    slipped(1530, "Fog", :late, 120, passed: 1650, also_passed: [1600]),
    known(1600),
    known(1650),
  ]
}

// The same card with time running backward, so that each case is tried in both directions.
fn mirrored(card: Card) -> Card {
  answers = card.answers.map(answer => match answer {
    :missed(miss) => Answer.missed(Miss { ..miss, direction: miss.direction.opposite() })
    else => answer
  })

  Card { ..card, span: Span { from: 3000 - card.span.to, to: 3000 - card.span.from }, answers }
}

// Checks a row of the cards that have these ids, and gives the deck's cards afterward.
fn checked(late: [Card], order: [Int], direction: Direction) -> List<Card> {
  cards = late.map(card => if direction == :late { card } else { mirrored(card) })
  ids = if direction == :late { order.list() } else { order.reversed() }
  row = ids.map(id => cards.first_where(card => card.id == id) else panic("it's in the deck"))
  after_row(cards, row).cards
}

test "a card tests a miss from the year after the missed card to the farthest that it went past" {
  direction = each(Direction.early, :late)
  for (from, to, is_cleared) in [
    (1400, 1400, false), (1500, 1700, false), (1520, 1540, false), (1521, 1521, true),
    (1650, 1650, true), (1650, 1900, true), (1651, 1651, false),
  ] {
    other = Card { ..known(1), span: Span { from, to } }
    after = checked(late_fog() + [other], if to < 1520 { [1, 1520] } else { [1520, 1] }, direction)
    expect (from, to, after[1].was_right()) == (from, to, is_cleared)
  }
}

test "a miss stands if it was held before the row, though another answer ends the notice" {
  after = checked(late_fog(), [1510, 1520, 1530, 1650], each(Direction.early, :late))
  expect after[..3].map(card => card.was_right()) == [false, true, true]

  later = late_fog().reversed()
  expect checked(later, [1510, 1520, 1530, 1650], :late)[2..].map(card => card.was_right())
    == [true, true, false]
}

test "a card that she placed tests a miss too, unless she had it on the wrong side" {
  direction = each(Direction.early, :late)
  cards = late_fog() + [event(1580)]
  expect checked(cards, [1520, 1530, 1580], direction)[1].was_right()

  after = checked(cards, [1580, 1520, 1530], direction)
  expect after[1].answers == checked(cards, [1600, 1650], direction)[1].answers
  expect after[1].last_round == 1 and after[5].miss() is not none
}

test "a held miss that she repeats keeps the outside cards that it went past, once each" {
  direction = each(Direction.early, :late)
  mate = known(1560, school: "Fog")
  neck = slipped(1520, "Fog", :late, 130, passed: 1650, also_passed: [1560, 1600, 1999])
  cards = late_fog().map(card => if card.id == 1520 { neck } else { card }) + [mate, known(1700)]
  for (order, years, passed, also_passed) in [
    ([1600, 1520].list(), 80, 1600, [1650].list()),
    ([1600, 1520, 1700], 80, 1600, [1650]),
    ([1700, 1520], 180, 1700, [1600, 1650]),
    ([1560, 1520], 40, 1560, [1600, 1650]),
  ] {
    expect checked(cards, order, direction)[1].miss()
      == Miss { direction, years: u32(years), passed, also_passed }
  }
}

test "a miss the same way replaces one that she passes a test of, or that isn't held" {
  direction = each(Direction.early, :late)
  alone = Miss { direction, years: 80, passed: 1600 }
  expect checked(late_fog(), [1600, 1520, 1650], direction)[1].miss() == alone
  expect checked(late_fog()[2..], [1600, 1530], direction)[0].miss() == Miss { ..alone, years: 70 }
}

test "a miss the other way replaces a held one" {
  after = checked(late_fog() + [known(1400)], [1520, 1400], :late)
  expect after[1].miss() == Miss { direction: :early, years: 120, passed: 1400 }
}

test "a miss that the notice doesn't count is cleared by any right answer" {
  inside = slipped(1500, "Fog", :late, 10, passed: 1510)
  other_way = slipped(1500, "Fog", :early, 100, passed: 1400)
  cards = late_fog() + [each(inside, other_way), known(1400), known(1900)]
  after = checked(cards, [1500, 1510, 1900], each(Direction.early, :late))
  expect after[5].was_right() and not after[0].was_right()
}

const school_names: List<Text> = ["Fog", "Fog", "Fog", "Tin", "Tin", ""]

// Most of Fog has gone the same way past a few cards each, which may since have had new dates.
fn draw_deck(edit rng: random.Rng) -> Deck {
  (size, direction) = (6 + rng.below(20), Direction.all[rng.below(2)])
  var cards = List<Card>()
  for id in 0..size {
    (from, school) = (1500 + rng.below(40), school_names[rng.below(6)])
    passed = List.filled_by(1 + rng.below(size / 2), _ => rng.below(size))
    miss = Miss { direction, years: 10, passed: passed[0], also_passed: passed[1..] }
    is_missed = rng.below(8) < if school == "Fog" { 7 } else { 1 }
    answers = if is_missed {
      [Answer.missed(miss)].list()
    } else {
      List.filled(rng.below(3), Answer.right)
    }

    cards.push(Card {
      id,
      title: "{id}",
      span: Span { from, to: from + rng.below(3) },
      school,
      answers,
    })
  }

  Deck(cards: cards)
}

test "a clean rebuild clears its notice's misses, even if other cards are removed meanwhile" {
  set_time_limit(120s)

  is_second = each(false, true)
  var (rebuilds, full) = (0, 0)
  for seed in 0..1500 {
    var rng = random.new(seed), deck = draw_deck(edit rng)
    counted = shifts.held_misses(deck.cards, "Fog").map(it => it.card.id)
    if is_second { deck.rebuild_rival("Fog", seed) } else { deck.rebuild("Fog", seed) }
    :studying(round) = copy deck.stage else continue
    asked = round.hand.map(card => card.id).filter(id => counted.has(id))
    expect not asked.is_empty()

    for card in copy deck.cards {
      if not round.cards().has(card) and rng.below(4) == 0 { deck.remove(card.id) }
    }

    trainee.play_round(edit deck, card => card.span.middle())
    expect (seed, deck.cards.filter(card => asked.has(card.id) and not card.was_right()).size)
      == (seed, 0)
    rebuilds += 1
    full += Int(round.cards().size == 9)
  }

  expect rebuilds >= 200 and full >= 50
}
