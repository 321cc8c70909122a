// Which misses count toward a shift or against one, and the outside cards that each went past.
import ./card { Card, Direction, Miss }

// Whether this card's latest answer was a miss in this direction that went past the other card,
// from outside its school. By today's dates, that card has to lie wholly on that side of it.
pub spec fn went_outside(card: Card, direction: Direction, other: Card) -> Bool {
  card.miss() is some(miss)
    and miss.direction == direction
    and (miss.passed == other.id or miss.also_passed.has(other.id))
    and other.school != card.school
    and if direction == :early {
      other.span.to < card.span.from
    } else {
      card.span.to < other.span.from
    }
}

pub spec fn counts(card: Card, direction: Direction, cards: [Card]) -> Bool {
  cards.any(other => went_outside(card, direction, other))
}

// A miss that counts, and the cards outside its school that it went past.
pub data CountedMiss { card: Card, miss: Miss, passed: List<Card> }

// Whether this has the card's latest miss, and just the deck's cards that it went outside past.
pub spec fn is_accurate(counted: CountedMiss, cards: [Card]) -> Bool {
  counted.card.miss() == some(counted.miss)
    and (every other in counted.passed {
      cards.has(other) and went_outside(counted.card, counted.miss.direction, other)
    })
    and every other in cards {
      if went_outside(counted.card, counted.miss.direction, other) { counted.passed.has(other) }
    }
}

// Whether these are just the school's misses that count in this direction, in the deck's order.
pub spec fn are_those_that_count(
  found: [CountedMiss],
  cards: [Card],
  name: Str,
  direction: Direction,
) -> Bool {
  found.map(counted => counted.card)
      == cards.filter(card => card.school == name and counts(card, direction, cards))
    and (every counted in found {
      counted.miss.direction == direction and is_accurate(counted, cards)
    })
    and (every counted in found {
      cards.has(counted.card) and counted.card.school == name and not counted.passed.is_empty()
    })
    and every card in cards {
      if card.school == name and counts(card, direction, cards) {
        found.any(counted => counted.card == card)
      }
    }
}

// A school's misses that count in this direction, whether or not it has shifted. A school that
// slides keeps its own order, so a miss only counts if it went past a card that's now in the deck
// and outside the school.
pub fn misses_that_count(cards: [Card], name: Str, direction: Direction) -> List<CountedMiss> {
  claim are_those_that_count(result, cards, name, direction)

  missed = cards.filter(card => card.school == name and card.miss()?.direction == direction)

  prove missed.filter(it => counts(it, direction, cards))
    == cards.filter(card => card.school == name and counts(card, direction, cards))
  by_id = named_by_id(cards, missed)
  var found = List<CountedMiss>()
  for at, card in missed {
    invariant found.map(counted => counted.card)
      == missed[..at].filter(it => counts(it, direction, cards))

    miss = card.miss() else panic("it was missed")
    prove card.went_past() == miss.went_past()
    named = looked_up(miss.went_past(), by_id)
    prove every other in cards {
      if miss.went_past().has(other.id) { named.has(other) }
    }

    counted = CountedMiss { card, miss, passed: outsiders_passed(card, named) }
    prove is_accurate(counted, cards)
    prove if not counted.passed.is_empty() {
      cards.has(counted.passed[0]) and went_outside(card, direction, counted.passed[0])
    }

    prove counted.passed.is_empty() != counts(card, direction, cards)
    if not counted.passed.is_empty() { found.push(counted) }
  }

  found
}

// The cards that these misses name, so that each miss of a large school needn't search the deck.
fn named_by_id(cards: [Card], missed: [Card]) -> Map<Int, List<Card>> {
  claim every _, group in result {
    every card in group { cards.has(card) }
  }

  claim every card in missed {
    every other in cards {
      if card.went_past().has(other.id) { result.get(other.id) is some(group) and group.has(other) }
    }
  }

  ids = Set.of(missed.flat_map(card => card.went_past()))
  cards.filter(card => ids.has(card.id)).group_by(card => card.id)
}

fn looked_up(ids: [Int], by_id: Map<Int, List<Card>>) -> List<Card> {
  claim every card in result {
    any id in ids { by_id.get(id) is some(group) and group.has(card) }
  }

  claim every id in ids {
    if by_id.get(id) is some(group) {
      every card in group { result.has(card) }
    }
  }

  ids.flat_map(id => by_id.get(id) else [])
}

// Those of these cards that the card's latest answer went past, outside its school. One whose dates
// have since been corrected may no longer be on that side.
pub fn outsiders_passed(card: Card, cards: [Card]) -> List<Card> {
  claim every other in result {
    cards.has(other) and card.miss() is some(miss) and went_outside(card, miss.direction, other)
  }

  claim every other in cards {
    if card.miss() is some(miss) and went_outside(card, miss.direction, other) { result.has(other) }
  }

  miss = card.miss() else return []
  ids = miss.went_past()
  cards.filter(other => {
    ids.has(other.id)
      and other.school != card.school
      and miss.direction.leads(card.span, other.span)
  })
}

pub spec fn are_ids_passed(ids: Set<Int>, found: [CountedMiss]) -> Bool {
  (every id in ids {
    any counted in found { counted.passed.any(card => card.id == id) }
  })
    and every counted in found {
      every card in counted.passed { ids.has(card.id) }
    }
}

pub fn ids_passed(found: [CountedMiss]) -> Set<Int> {
  claim are_ids_passed(result, found)

  Set.of(found.flat_map(counted => counted.passed.map(card => card.id)))
}
