// A miss is held while a notice counts it, and only a row that could have shown it again clears it.
import ./card { Answer, Card, Direction, Miss }
import ./counting { counts, went_outside }
import ./marking
import ./round { Piece, Round }
import ./shifts { meets_the_rule }

pub spec fn is_held(card: Card, cards: [Card]) -> Bool {
  card.miss() is some(miss)
    and meets_the_rule(cards, card.school, miss.direction)
    and counts(card, miss.direction, cards)
}

// Whether the other card is outside this one's school, wholly on the side that its miss went, and
// no farther off than an outside card that the miss went past.
pub spec fn is_tested_by(card: Card, other: Card, cards: [Card]) -> Bool {
  card.miss() is some(miss) and other.school != card.school and any passed in cards {
    went_outside(card, miss.direction, passed)
      and if miss.direction == :early {
        passed.span.to <= other.span.to < card.span.from
      } else {
        card.span.to < other.span.from <= passed.span.from
      }
  }
}

// Whether the row has this card on the correct side of one that tests its miss.
pub spec fn passes_a_test(card: Card, row: [Piece], cards: [Card]) -> Bool {
  any at, own in row {
    own.card.id == card.id and is_right_against_a_tester(card, at, row, cards)
  }
}

spec fn is_right_against_a_tester(card: Card, at: Int, row: [Piece], cards: [Card]) -> Bool {
  any i, other in row {
    is_tested_by(card, other.card, cards)
      and if other.card.span.to < card.span.from { i < at } else { at < i }
  }
}

// Whether the row shows nothing in favor of a school that has shifted this way. It asks only the
// cards that the notice counts, has none on the correct side of a card that tests it, and misses
// none the other way. It may also put one of the school's anchors in doubt.
pub spec fn repeats_the_fault(
  row: [Piece],
  name: Str,
  direction: Direction,
  cards: [Card],
) -> Bool {
  every card in cards {
    answer = marking.mark_row(row).first_where(mark => mark.piece.card.id == card.id)?.answer
    is_untested = is_held(card, cards) and not passes_a_test(card, row, cards)
    card.school != name or match answer {
      some(:missed(miss)) => is_untested and miss.direction == direction
      some(:right) => is_untested
      some(:doubted) => card.was_right()
      none => true
    }
  }
}

// Whether the round has a card to test each miss that it asks of those that this school's notice
// counts.
pub spec fn tests_each_miss(round: Round, name: Str, cards: [Card]) -> Bool {
  every card in round.hand {
    if card.school == name and is_held(card, cards) {
      round.cards().any(other => is_tested_by(card, other, cards))
    }
  }
}

// Whether `recorded` is the answer that the row marked. A held miss that she repeats, and passes no
// test of, has also gone past the outside cards that it did before, and no others.
pub spec fn is_record_of(
  recorded: Answer,
  marked: Answer,
  card: Card,
  row: [Piece],
  cards: [Card],
) -> Bool {
  if marked is :missed(miss)
      and card.miss()?.direction == miss.direction
      and is_held(card, cards)
      and not passes_a_test(card, row, cards) {
    recorded is :missed(now) and is_carried(now, miss, card, cards)
  } else {
    recorded == marked
  }
}

spec fn is_carried(now: Miss, miss: Miss, card: Card, cards: [Card]) -> Bool {
  now == Miss { ..miss, also_passed: now.also_passed }
    and (every id in miss.also_passed { now.also_passed.has(id) })
    and (every other in cards {
      if went_outside(card, miss.direction, other) {
        now.passed == other.id or now.also_passed.has(other.id)
      }
    })
    and every id in now.also_passed {
      miss.also_passed.has(id)
        or cards.any(other => other.id == id and went_outside(card, miss.direction, other))
    }
}

// What to record for a card that the row gave this answer. It's none if a held miss stands.
pub fn to_record(marked: Answer, card: Card, row: [Piece], cards: [Card]) -> Answer? {
  claim (result is none)
    == (marked == :right and is_held(card, cards) and not passes_a_test(card, row, cards))
  claim if result is some(recorded) { is_record_of(recorded, marked, card, row, cards) }

  if not miss_stands(card, row, cards) { return marked }

  match marked {
    :right => none
    :missed(miss) if card.miss()?.direction == miss.direction =>
      Answer.missed(carried(miss, card, cards))
    else => marked
  }
}

// The new miss, with the outside cards that the card's last one went past.
fn carried(miss: Miss, card: Card, cards: [Card]) -> Miss {
  proved require card.miss()?.direction == miss.direction
  claim is_carried(result, miss, card, cards)

  earlier = counting.outsiders_passed(card, cards).map(other => other.id)
  Miss {
    ..miss,
    also_passed: miss.also_passed + earlier.filter(id => not miss.went_past().has(id)),
  }
}

// Whether the card's miss would stand, even if this row marked it right.
fn miss_stands(card: Card, row: [Piece], cards: [Card]) -> Bool {
  claim result == (is_held(card, cards) and not passes_a_test(card, row, cards))

  miss = card.miss() else return false
  passed = counting.outsiders_passed(card, cards)
  farthest = passed.map(other => other.span.distance_to(card.span)).max() else return false
  if shifts.school_named(cards, card.school).shift?.direction != miss.direction { return false }

  for at, own in row {
    invariant every done in 0..at {
      if row[done].card.id == card.id { not is_right_against_a_tester(card, done, row, cards) }
    }

    if own.card.id != card.id { continue }

    prove every other in row {
      is_tested_by(card, other.card, cards) == is_within(card, miss.direction, other.card, farthest)
    }

    correct_side = if miss.direction == :early { row[..at] } else { row[at + 1..] }
    if correct_side.any(other => is_within(card, miss.direction, other.card, farthest)) {
      return false
    }
  }

  true
}

// Whether the other card is outside this one's school, and at most this far off on that side.
fn is_within(card: Card, direction: Direction, other: Card, years: Int) -> Bool {
  other.school != card.school
    and direction.leads(card.span, other.span)
    and other.span.distance_to(card.span) <= years
}

// A card to tell her of, which would test this one's miss.
pub fn nearest_tester(card: Card, cards: [Card]) -> Card? {
  claim if result is some(tester) { cards.has(tester) and is_tested_by(card, tester, cards) }
  claim if is_held(card, cards) { result is not none }

  counting.outsiders_passed(card, cards).min_by(other => other.span.distance_to(card.span))
}
