// A miss is held while a notice counts it, and only a row that could have shown it again clears it.
import ./card { Card }
import ./diagnosis { counts, meets_the_rule, went_outside }
import ./round { Piece }

pub spec fn is_held(card: Card, cards: [Card]) -> Bool {
  card.miss() is some(miss)
    and meets_the_rule(cards, card.school, miss.direction)
    and counts(card, miss.direction, cards)
}

// Whether the other card is outside this one's school, wholly on the side that its miss went, and
// no farther off than an outside card that the miss went past.
pub spec fn is_tested_by(card: Card, other: Card, cards: [Card]) -> Bool {
  card.miss() is some(miss) and other.school != card.school and any passed in cards {
    went_outside(card, miss.direction, passed)
      and if miss.direction == :early {
        passed.span.to <= other.span.to < card.span.from
      } else {
        card.span.to < other.span.from <= passed.span.from
      }
  }
}

// Whether the row has this card on the correct side of one that tests its miss.
pub spec fn passes_a_test(card: Card, row: [Piece], cards: [Card]) -> Bool {
  any at, own in row {
    own.card.id == card.id and any i, other in row {
      is_tested_by(card, other.card, cards)
        and if other.card.span.to < card.span.from { i < at } else { at < i }
    }
  }
}
