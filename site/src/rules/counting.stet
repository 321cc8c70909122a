// Which misses count toward a shift or against one, and the outside cards that each went past.
import ./card { Card, Direction, Miss }

// Whether this card's latest answer was a miss in this direction that went past the other card,
// from outside its school. By today's dates, that card has to lie wholly on that side of it.
pub spec fn went_outside(card: Card, direction: Direction, other: Card) -> Bool {
  card.miss() is some(miss)
    and miss.direction == direction
    and (miss.passed == other.id or miss.also_passed.has(other.id))
    and other.school != card.school
    and if direction == :early {
      other.span.to < card.span.from
    } else {
      card.span.to < other.span.from
    }
}

pub spec fn counts(card: Card, direction: Direction, cards: [Card]) -> Bool {
  cards.any(other => went_outside(card, direction, other))
}

// A miss that counts, and the cards outside its school that it went past.
pub data Slip { card: Card, miss: Miss, passed: List<Card> }

// Whether this has the card's latest miss, and just the deck's cards that it went outside past.
pub spec fn is_slip(slip: Slip, cards: [Card]) -> Bool {
  slip.card.miss() == some(slip.miss)
    and (every other in slip.passed {
      cards.has(other) and went_outside(slip.card, slip.miss.direction, other)
    })
    and every other in cards {
      if went_outside(slip.card, slip.miss.direction, other) { slip.passed.has(other) }
    }
}

// A school that slides keeps its own order, so a miss only counts if it went past a card that's now
// in the deck and outside the school.
pub fn slips(cards: [Card], name: Str, direction: Direction) -> List<Slip> {
  claim result.map(slip => slip.card)
    == cards.filter(card => card.school == name and counts(card, direction, cards))
  claim every slip in result { slip.miss.direction == direction and is_slip(slip, cards) }
  claim every slip in result {
    cards.has(slip.card) and slip.card.school == name and not slip.passed.is_empty()
  }

  claim every card in cards {
    if card.school == name and counts(card, direction, cards) {
      result.any(slip => slip.card == card)
    }
  }

  missed = cards.filter(card => card.school == name and card.miss()?.direction == direction)

  prove missed.filter(it => counts(it, direction, cards))
    == cards.filter(card => card.school == name and counts(card, direction, cards))
  by_id = named_by_id(cards, missed)
  var found = List<Slip>()
  for at, card in missed {
    invariant found.map(slip => slip.card)
      == missed[..at].filter(it => counts(it, direction, cards))

    miss = card.miss() else panic("it was missed")
    prove card.went_past() == miss.went_past()
    named = looked_up(miss.went_past(), by_id)
    prove every other in cards {
      if miss.went_past().has(other.id) { named.has(other) }
    }

    slip = Slip { card, miss, passed: outsiders_passed(card, named) }
    prove is_slip(slip, cards)
    prove if not slip.passed.is_empty() {
      cards.has(slip.passed[0]) and went_outside(card, direction, slip.passed[0])
    }

    prove slip.passed.is_empty() != counts(card, direction, cards)
    if not slip.passed.is_empty() { found.push(slip) }
  }

  found
}

// The cards that these misses name, so that each miss of a large school needn't search the deck.
fn named_by_id(cards: [Card], missed: [Card]) -> Map<Int, List<Card>> {
  claim every _, group in result {
    every card in group { cards.has(card) }
  }

  claim every card in missed {
    every other in cards {
      if card.went_past().has(other.id) { result.get(other.id) is some(group) and group.has(other) }
    }
  }

  ids = Set.of(missed.flat_map(card => card.went_past()))
  cards.filter(card => ids.has(card.id)).group_by(card => card.id)
}

fn looked_up(ids: [Int], by_id: Map<Int, List<Card>>) -> List<Card> {
  claim every card in result {
    any id in ids { by_id.get(id) is some(group) and group.has(card) }
  }

  claim every id in ids {
    if by_id.get(id) is some(group) {
      every card in group { result.has(card) }
    }
  }

  ids.flat_map(id => by_id.get(id) else [])
}

// Those of these cards that the card's latest answer went past, outside its school. One whose dates
// have since been corrected may no longer be on that side.
pub fn outsiders_passed(card: Card, cards: [Card]) -> List<Card> {
  claim every other in result {
    cards.has(other) and card.miss() is some(miss) and went_outside(card, miss.direction, other)
  }

  claim every other in cards {
    if card.miss() is some(miss) and went_outside(card, miss.direction, other) { result.has(other) }
  }

  miss = card.miss() else return []
  ids = miss.went_past()
  cards.filter(other => {
    ids.has(other.id)
      and other.school != card.school
      and miss.direction.leads(card.span, other.span)
  })
}

pub fn ids_passed(found: [Slip]) -> Set<Int> {
  claim every id in result {
    any slip in found { slip.passed.any(card => card.id == id) }
  }

  claim every slip in found {
    every card in slip.passed { result.has(card.id) }
  }

  Set.of(found.flat_map(slip => slip.passed.map(card => card.id)))
}
