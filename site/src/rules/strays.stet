// Telling a single stray card from one that has slid with its school.
import ./card { Card, Direction }
import ./shifts { School, describes, meets_the_rule }

// What lies behind a card's miss.
pub type Cause =
  | with_school  // It has moved with its school.
  | stray        // Its schoolmates are mostly in place, or it has none.
  | unclear      // Too few of its schoolmates have been right to say.

spec fn cause_by_the_rule(cards: [Card], name: Str, direction: Direction) -> Cause {
  if meets_the_rule(cards, name, direction) { return :with_school }

  members = cards.filter(card => card.school == name)
  is_stray = name == ""
    or members.size == 1
    or members.count(card => card.was_right()) > members.count(card => card.miss() is not none)
    or meets_the_rule(cards, name, direction.opposite())
  if is_stray { :stray } else { :unclear }
}

pub proof fn causes_follow_the_rule(school: School, cards: [Card], direction: Direction) {
  claim if describes(school, cards) {
    cause_of(school, direction) == cause_by_the_rule(cards, school.name, direction)
  }

  prove school.missed(:early) + school.missed(:late)
    == school.cards.count(card => card.miss() is not none)
}

// She's never told to look at one card alone when half of its school has gone the same way.
pub proof fn strays_are_a_minority(school: School, cards: [Card], direction: Direction) {
  claim if describes(school, cards) and cause_of(school, direction) == :stray {
    school.name == "" or school.cards.size == 1 or 2 * school.missed(direction) < school.tried()
  }

  shifts.notice_counts_the_deck(school, cards)
  prove school.right() + school.missed(:early) + school.missed(:late) <= school.tried()
  other_way = direction.opposite()
  prove if describes(school, cards) {
    shifts.counted_in(cards, school.name, other_way) <= school.missed(other_way)
  }
}

pub fn cause_of(school: School, direction: Direction) -> Cause {
  claim (result == :with_school) == (school.shift?.direction == direction)

  if school.shift is some(shift) {
    return if shift.direction == direction { :with_school } else { :stray }
  }

  is_alone = school.name.is_empty() or school.cards.size == 1
  missed = school.missed(:early) + school.missed(:late)
  if is_alone or school.right() > missed { :stray } else { :unclear }
}

spec fn is_missed_as(card: Card, cause: Cause, cards: [Card]) -> Bool {
  card.miss() is some(miss) and cause_by_the_rule(cards, card.school, miss.direction) == cause
}

// The cards whose latest answer was a miss with this cause.
pub fn missed_as(cards: [Card], cause: Cause) -> List<Card> {
  claim every card in result { cards.has(card) and is_missed_as(card, cause, cards) }
  claim every card in cards {
    if is_missed_as(card, cause, cards) { result.has(card) }
  }

  all = shifts.schools(cards)
  var missed = List<Card>()
  for at, school in all {
    invariant every done in all[..at] {
      every card in cards {
        if card.school == done.name and is_missed_as(card, cause, cards) { missed.has(card) }
      }
    }

    missed += missed_in(school, cause, cards)
  }

  missed
}

fn missed_in(school: School, cause: Cause, cards: [Card]) -> List<Card> {
  proved require describes(school, cards)
  claim every card in result { cards.has(card) and is_missed_as(card, cause, cards) }
  claim every card in cards {
    if card.school == school.name and is_missed_as(card, cause, cards) { result.has(card) }
  }

  // The rule is needed for misses in either direction.
  prove every direction: Direction {
    cause_of(school, direction) == cause_by_the_rule(cards, school.name, direction)
  } by {
    causes_follow_the_rule(school, cards, direction)
  }

  school.cards.filter(
    card => card.miss() is some(miss) and cause_of(school, miss.direction) == cause
  )
}
