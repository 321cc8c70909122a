// Why an appraisal can't make or end a shift.
part of diagnosis

// Whether the same schools have shifted the same ways, and the same misses count.
pub spec fn have_same_shifts(before: [Card], after: [Card]) -> Bool {
  after.size == before.size and every direction: Direction {
    (every name: Text {
      meets_the_rule(after, name, direction) == meets_the_rule(before, name, direction)
    })
      and every i, card in before {
        counts(after[i], direction, after) == counts(card, direction, before)
      }
  }
}

pub proof fn years_move_no_shift(before: [Card], after: [Card]) {
  require differ_only_in_years(before, after)
  claim have_same_shifts(before, after)

  prove every direction: Direction {
    every i, card in before {
      counts(after[i], direction, after) == counts(card, direction, before)
    }
  } by {
    same_passes(before, after, direction)
  }

  prove every direction: Direction {
    every name: Text {
      meets_the_rule(after, name, direction) == meets_the_rule(before, name, direction)
    }
  } by {
    same_tallies(before, after, name, direction)
    same_tallies(before, after, name, direction.opposite())
    same_outsiders(before, after, name, direction)
  }
}

proof fn same_passes(before: [Card], after: [Card], direction: Direction) {
  require differ_only_in_years(before, after)
  claim every i, card in before {
    every j, other in before {
      went_outside(after[i], direction, after[j]) == went_outside(card, direction, other)
    }
  }

  claim every i, card in before {
    counts(after[i], direction, after) == counts(card, direction, before)
  }
}

proof fn same_tallies(before: [Card], after: [Card], name: Str, direction: Direction) {
  require differ_only_in_years(before, after)
  claim counted(after, name, direction) == counted(before, name, direction)
  claim tried_in(after, name) == tried_in(before, name)
  claim after.count(card => card.school == name) == before.count(card => card.school == name)

  same_passes(before, after, direction)
  same_count(
    before,
    after,
    card => card.school == name and counts(card, direction, before),
    card => card.school == name and counts(card, direction, after),
  )
  same_count(
    before,
    after,
    card => card.school == name and not card.is_new(),
    card => card.school == name and not card.is_new(),
  )
  same_count(before, after, card => card.school == name, card => card.school == name)
}

proof fn same_count(before: [Card], after: [Card], was: fn(Card) -> Bool, now: fn(Card) -> Bool) {
  require after.size == before.size and every i, card in before { now(after[i]) == was(card) }
  claim after.count(now) == before.count(was)

  if before.size > 0 { same_count(before[1..], after[1..], was, now) }
}

proof fn same_outsiders(before: [Card], after: [Card], name: Str, direction: Direction) {
  require differ_only_in_years(before, after)
  claim passed_two_outsiders(after, name, direction)
    == passed_two_outsiders(before, name, direction)

  same_passes(before, after, direction)
  prove every j, other in before {
    after[j].id == other.id
      and after.any(card => card.school == name and went_outside(card, direction, after[j]))
        == before.any(card => card.school == name and went_outside(card, direction, other))
  }
}
