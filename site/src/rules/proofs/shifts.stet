// Why an appraisal can't make or end a shift, and more evidence for one can't end it.
part of shifts

// Whether the same schools have shifted the same ways, and the same misses count.
pub spec fn have_same_shifts(before: [Card], after: [Card]) -> Bool {
  after.size == before.size and every direction: Direction {
    (every name: Text {
      meets_the_rule(after, name, direction) == meets_the_rule(before, name, direction)
    })
      and every i, card in before {
        counts(after[i], direction, after) == counts(card, direction, before)
      }
  }
}

pub proof fn years_move_no_shift(before: [Card], after: [Card]) {
  require differ_only_in_years(before, after)
  claim have_same_shifts(before, after)

  prove every direction: Direction {
    every i, card in before {
      counts(after[i], direction, after) == counts(card, direction, before)
    }
  }

  prove every direction: Direction {
    every name: Text {
      meets_the_rule(after, name, direction) == meets_the_rule(before, name, direction)
    }
  } by {
    same_tallies(before, after, name, direction)
    same_outsiders(before, after, name, direction)
  }
}

proof fn same_passes(before: [Card], after: [Card], direction: Direction) {
  require differ_only_in_years(before, after)
  claim every i, card in before {
    every j, other in before {
      went_outside(after[i], direction, after[j]) == went_outside(card, direction, other)
    }
  }

  claim every i, card in before {
    counts(after[i], direction, after) == counts(card, direction, before)
  }
}

proof fn same_tallies(before: [Card], after: [Card], name: Str, direction: Direction) {
  require differ_only_in_years(before, after)
  claim counted(after, name, direction) == counted(before, name, direction)
  claim tried_in(after, name) == tried_in(before, name)
  claim after.count(card => card.school == name) == before.count(card => card.school == name)

  same_passes(before, after, direction)
}

proof fn same_outsiders(before: [Card], after: [Card], name: Str, direction: Direction) {
  require differ_only_in_years(before, after)
  claim passed_two_outsiders(after, name, direction)
    == passed_two_outsiders(before, name, direction)
}

pub spec fn is_same_work(was: Card, now: Card) -> Bool {
  now.id == was.id and now.school == was.school and now.span == was.span
}

// Whether the card has still gone past all that it had in this direction, and nothing new the other
// way, and is no more tried than it was.
pub spec fn says_no_less(was: Card, now: Card, direction: Direction, cards: [Card]) -> Bool {
  now.is_new() == was.is_new() and every other in cards {
    (if went_outside(was, direction, other) { went_outside(now, direction, other) })
      and if went_outside(now, direction.opposite(), other) {
        went_outside(was, direction.opposite(), other)
      }
  }
}

pub proof fn more_evidence_keeps_a_shift(
  before: [Card],
  after: [Card],
  name: Str,
  direction: Direction,
) {
  require after.size == before.size and every i, card in before { is_same_work(card, after[i]) }
  require every i, card in before {
    if card.school == name { says_no_less(card, after[i], direction, before) }
  }

  require meets_the_rule(before, name, direction)
  claim meets_the_rule(after, name, direction)

  prove every i, card in before {
    every j, other in before {
      if card.school == name and went_outside(card, direction, other) {
        went_outside(after[i], direction, after[j])
      }
    }
  }

  prove every i, card in before {
    if card.school == name and counts(card, direction, before) {
      counts(after[i], direction, after)
    }
  }

  prove every i, card in before {
    if card.school == name and counts(after[i], direction.opposite(), after) {
      counts(card, direction.opposite(), before)
    }
  }

  prove counted(after, name, direction) >= counted(before, name, direction)
  prove counted(after, name, direction.opposite()) <= counted(before, name, direction.opposite())
  prove tried_in(after, name) == tried_in(before, name)
  prove after.count(card => card.school == name) == before.count(card => card.school == name)
  prove passed_two_outsiders(after, name, direction)
}
