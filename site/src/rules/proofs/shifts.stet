// Why the evidence for a shift is true of the deck, why an appraisal can't make or end a shift, and
// why more evidence can't end one.
part of shifts

// The code takes a shift's size from the misses that it found, and the rule takes it from the
// deck's cards. Each of those cards has one miss, so for any number of years, as many of each are
// that far out.
proof fn sizes_are_the_decks(found: [CountedMiss], cards: [Card], name: Str, direction: Direction) {
  require are_those_that_count(found, cards, name, direction)
  claim every years in 0..=Int(u32.max_value()) + 1 {
    found.map(counted => counted.miss).count(miss => miss.years >= years)
      == counted_from(cards, name, direction, years)
  }

  (misses, missed) = (found.map(counted => counted.miss), found.map(counted => counted.card))
  prove every years in 0..=Int(u32.max_value()) + 1 {
    misses.count(miss => miss.years >= years) == counted_from(cards, name, direction, years)
  } by {
    prove misses.count(miss => miss.years >= years)
      == found.count(counted => is_out_by(counted.card, years))
    prove found.count(counted => is_out_by(counted.card, years))
      == missed.count(card => is_out_by(card, years))
  }
}

// The code counts a set of ids, and the rule asks for two cards. The set has the id of each outside
// card that was passed and no other, so its first two ids are two such cards.
proof fn outsiders_are_the_decks(
  found: [CountedMiss],
  outsiders: Set<Int>,
  cards: [Card],
  name: Str,
  direction: Direction,
) {
  require are_those_that_count(found, cards, name, direction) and are_ids_passed(outsiders, found)
  claim (outsiders.size >= 2) == passed_two_outsiders(cards, name, direction)

  prove every id in outsiders {
    any other in cards {
      other.id == id
        and cards.any(card => card.school == name and went_outside(card, direction, other))
    }
  }

  prove every other in cards {
    every card in cards {
      if card.school == name and went_outside(card, direction, other) { outsiders.has(other.id) }
    }
  }

  prove if outsiders.size >= 2 {
    outsiders.keys()[0] != outsiders.keys()[1]
      and outsiders.has(outsiders.keys()[0])
      and outsiders.has(outsiders.keys()[1])
  }
}

// Whether the same schools have shifted the same ways, and the same misses count.
pub spec fn have_same_shifts(before: [Card], after: [Card]) -> Bool {
  after.size == before.size and every direction: Direction {
    (every name: Text {
      meets_the_rule(after, name, direction) == meets_the_rule(before, name, direction)
    })
      and every i, card in before {
        counts(after[i], direction, after) == counts(card, direction, before)
      }
  }
}

pub proof fn years_move_no_shift(before: [Card], after: [Card]) {
  require differ_only_in_years(before, after)
  claim have_same_shifts(before, after)

  prove every direction: Direction {
    every i, card in before {
      counts(after[i], direction, after) == counts(card, direction, before)
    }
  }

  prove every direction: Direction {
    every name: Text {
      meets_the_rule(after, name, direction) == meets_the_rule(before, name, direction)
    }
  } by {
    same_tallies(before, after, name, direction)
    same_outsiders(before, after, name, direction)
  }
}

proof fn same_passes(before: [Card], after: [Card], direction: Direction) {
  require differ_only_in_years(before, after)
  claim every i, card in before {
    every j, other in before {
      went_outside(after[i], direction, after[j]) == went_outside(card, direction, other)
    }
  }

  claim every i, card in before {
    counts(after[i], direction, after) == counts(card, direction, before)
  }
}

proof fn same_tallies(before: [Card], after: [Card], name: Str, direction: Direction) {
  require differ_only_in_years(before, after)
  claim counted_in(after, name, direction) == counted_in(before, name, direction)
  claim tried_in(after, name) == tried_in(before, name)
  claim after.count(card => card.school == name) == before.count(card => card.school == name)

  same_passes(before, after, direction)
}

proof fn same_outsiders(before: [Card], after: [Card], name: Str, direction: Direction) {
  require differ_only_in_years(before, after)
  claim passed_two_outsiders(after, name, direction)
    == passed_two_outsiders(before, name, direction)
}

pub spec fn is_same_work(was: Card, now: Card) -> Bool {
  now.id == was.id and now.school == was.school and now.span == was.span
}

// Whether the card has still gone past all that it had in this direction, and nothing new the other
// way, and is no more tried than it was.
pub spec fn says_no_less(was: Card, now: Card, direction: Direction, cards: [Card]) -> Bool {
  now.is_new() == was.is_new() and every other in cards {
    (if went_outside(was, direction, other) { went_outside(now, direction, other) })
      and if went_outside(now, direction.opposite(), other) {
        went_outside(was, direction.opposite(), other)
      }
  }
}

pub proof fn more_evidence_keeps_a_shift(
  before: [Card],
  after: [Card],
  name: Str,
  direction: Direction,
) {
  require after.size == before.size and every i, card in before { is_same_work(card, after[i]) }
  require every i, card in before {
    if card.school == name { says_no_less(card, after[i], direction, before) }
  }

  require meets_the_rule(before, name, direction)
  claim meets_the_rule(after, name, direction)

  prove every i, card in before {
    every j, other in before {
      if card.school == name and went_outside(card, direction, other) {
        went_outside(after[i], direction, after[j])
      }
    }
  }

  prove every i, card in before {
    if card.school == name and counts(card, direction, before) {
      counts(after[i], direction, after)
    }
  }

  prove every i, card in before {
    if card.school == name and counts(after[i], direction.opposite(), after) {
      counts(card, direction.opposite(), before)
    }
  }

  prove counted_in(after, name, direction) >= counted_in(before, name, direction)
  prove counted_in(after, name, direction.opposite())
    <= counted_in(before, name, direction.opposite())
  prove tried_in(after, name) == tried_in(before, name)
  prove after.count(card => card.school == name) == before.count(card => card.school == name)
  prove passed_two_outsiders(after, name, direction)
}
