// A slow model of the rule for shifts, written from README.md. It remembers the rows themselves,
// and so doesn't rely on what a miss says that it went past.
import random { Rng }
import ./card { Card, Direction }
import ./examples { after_row, event }
import ./marking { Mark }
import ./round { Piece }
import ./shifts
import ./span

const school_names: List<Text> = ["Fog", "Fog", "Tin", ""]

data Finding { school: Text, direction: Direction, misses: Int, years: Int }

// A card's latest miss, and the ids of the cards that it went past.
data Missed { direction: Direction, years: Int, passed: List<Int> }

// How many years lie between a card and another on this side of it. It's above 0 if that's wholly
// on this side.
fn years_toward(direction: Direction, card: Card, other: Card) -> Int {
  if direction == :early { card.span.from - other.span.to } else { other.span.from - card.span.to }
}

// Whether she put the card at `other` on this side of the one at `at`.
fn is_put_toward(direction: Direction, at: Int, other: Int) -> Bool {
  if direction == :early { other < at } else { at < other }
}

fn went_past(marks: [Mark], at: Int, direction: Direction) -> List<Int> {
  var ids = List<Int>()
  for i, other in marks {
    is_wrong_side = years_toward(direction, marks[at].piece.card, other.piece.card) > 0
      and is_put_toward(direction.opposite(), at, i)
    if is_wrong_side and (other.piece.is_pinned or not other.must_move) {
      ids.push(other.piece.card.id)
    }
  }

  ids
}

// The outside cards that a miss went past, and that are still on that side.
fn outside(cards: [Card], card: Card, miss: Missed) -> List<Card> {
  cards.filter(other => {
    miss.passed.has(other.id)
      and other.school != card.school
      and years_toward(miss.direction, card, other) > 0
  })
}

// The miss of the card at this place in the row, if it's held and the row passes no test of it.
fn untested(cards: [Card], latest: Map<Int, Missed>, marks: [Mark], at: Int) -> Missed? {
  card = marks[at].piece.card
  miss = try latest.get(card.id)
  passed = outside(cards, card, miss)
  farthest = try passed.map(other => years_toward(miss.direction, card, other)).max()
  if card.school == "" or finding(cards, latest, card.school, miss.direction) is none {
    return none
  }

  for i, mark in marks {
    other = mark.piece.card
    is_tester =
      other.school != card.school and 0 < years_toward(miss.direction, card, other) <= farthest
    if is_tester and is_put_toward(miss.direction, at, i) { return none }
  }

  Missed { ..miss, passed: passed.map(other => other.id) }
}

// The latest misses after a row, from the cards and their misses before it.
fn after(cards: [Card], latest: Map<Int, Missed>, marks: [Mark]) -> Map<Int, Missed> {
  var next = latest
  for at, mark in marks {
    (id, held) = (mark.piece.card.id, untested(cards, latest, marks, at))
    match mark.answer else continue {
      :missed(miss) => {
        var passed = went_past(marks, at, miss.direction)
        if held is some(earlier) and earlier.direction == miss.direction {
          passed += earlier.passed
        }

        next[id] = Missed { direction: miss.direction, years: miss.years, passed }
      }
      :right if held is not none => {}
      else => _ = next.swap_remove(id)
    }
  }

  next
}

fn finding(cards: [Card], latest: Map<Int, Missed>, school: Str, direction: Direction) -> Finding? {
  members = cards.filter(card => card.school == school)
  var years = List<Int>(), against = 0, passed_by_any = Set<Int>()
  for card in members {
    miss = latest.get(card.id) else continue
    passed = outside(cards, card, miss)
    if passed.is_empty() { continue }

    if miss.direction == direction {
      years.push(miss.years)
      for other in passed { _ = passed_by_any.add(other.id) }
    } else {
      against += 1
    }
  }

  is_enough = years.size >= 3 or (years.size == 2 and members.size == 2)
  is_most = 2 * years.size > members.count(card => not card.answers.is_empty())
  if not (is_enough and is_most and years.size >= 3 * against and passed_by_any.size >= 2) {
    return none
  }

  Finding { school, direction, misses: years.size, years: years.sorted()[(years.size - 1) / 2] }
}

fn expected(cards: [Card], latest: Map<Int, Missed>) -> List<Finding> {
  var findings = List<Finding>()
  for school in ["Fog", "Tin"] {
    findings += Direction.all.filter_map(direction => finding(cards, latest, school, direction))
  }

  findings
}

fn reported(cards: [Card]) -> List<Finding> {
  shifts.shifted_schools(cards).sorted_by(school => copy school.name).filter_map(school => {
    shift = try school.shift
    Finding {
      school: school.name,
      direction: shift.direction,
      misses: shift.misses,
      years: shift.years,
    }
  })
}

// The years are close together, so that ties and overlaps are common.
fn draw_card(id: Int, edit rng: Rng) -> Card {
  from = 1500 + rng.below(20)
  Card {
    ..event(from, school: school_names[rng.below(4)], answers: List.filled(rng.below(3), :right)),
    id,
    span: span.Span { from, to: from + rng.below(3) },
  }
}

// Cards are put anywhere, but often together at one end, since that's what makes a shift.
fn draw_row(cards: [Card], edit rng: Rng) -> List<Piece> {
  dealt = card.by_date(rng.sample(cards, min(cards.size, 2 + rng.below(7))))
  var row =
    dealt.filter(card => card.is_anchor(:twenty)).map(card => Piece { card, is_pinned: true })
  habit = rng.below(3)
  for card in dealt.filter(card => not card.is_anchor(:twenty)) {
    at = [0, row.size, rng.below(row.size + 1)][habit]
    row.insert(at, Piece { card, is_pinned: false })
  }

  row
}

test "after any rows, edits and removals, the shifts are those that the rule gives" {
  set_time_limit(120s)

  var found = 0
  for seed in 0..1500 {
    var rng = random.new(seed), cards = List<Card>(), latest = Map<Int, Missed>()
    for id in 0..4 + rng.below(7) { cards.push(draw_card(id, edit rng)) }
    for step in 0..6 {
      at = rng.below(cards.size)
      match rng.below(7) {
        0 => cards[at].school = school_names[rng.below(4)]
        1 if cards.size > 2 => _ = cards.remove(at)
        2 => {
          cards[at] = Card { ..cards[at], span: draw_card(0, edit rng).span, answers: [] }
          _ = latest.swap_remove(cards[at].id)
        }
        else => {
          row = draw_row(cards, edit rng)
          latest = after(cards, latest, marking.mark_row(row))
          cards = after_row(cards, row.map(piece => piece.card)).cards
        }
      }

      findings = expected(cards, latest)
      expect (seed, step, reported(cards)) == (seed, step, findings)
      found += findings.size
    }
  }

  expect found >= 200
}
