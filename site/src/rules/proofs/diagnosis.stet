// Why an appraisal can't make or end a shift.
part of diagnosis

// Whether the same schools have shifted the same ways, and the same misses count.
pub spec fn have_same_shifts(before: [Card], after: [Card]) -> Bool {
  after.size == before.size and every direction: Direction {
    (every name: Text {
      meets_the_rule(after, name, direction) == meets_the_rule(before, name, direction)
    })
      and every i, card in before {
        counts(after[i], direction, after) == counts(card, direction, before)
      }
  }
}

pub proof fn years_move_no_shift(before: [Card], after: [Card]) {
  require differ_only_in_years(before, after)
  claim have_same_shifts(before, after)

  prove every direction: Direction {
    every i, card in before {
      counts(after[i], direction, after) == counts(card, direction, before)
    }
  }

  prove every direction: Direction {
    every name: Text {
      meets_the_rule(after, name, direction) == meets_the_rule(before, name, direction)
    }
  } by {
    same_tallies(before, after, name, direction)
    same_outsiders(before, after, name, direction)
  }
}

proof fn same_passes(before: [Card], after: [Card], direction: Direction) {
  require differ_only_in_years(before, after)
  claim every i, card in before {
    every j, other in before {
      went_outside(after[i], direction, after[j]) == went_outside(card, direction, other)
    }
  }

  claim every i, card in before {
    counts(after[i], direction, after) == counts(card, direction, before)
  }
}

proof fn same_tallies(before: [Card], after: [Card], name: Str, direction: Direction) {
  require differ_only_in_years(before, after)
  claim counted(after, name, direction) == counted(before, name, direction)
  claim tried_in(after, name) == tried_in(before, name)
  claim after.count(card => card.school == name) == before.count(card => card.school == name)

  same_passes(before, after, direction)
}

proof fn same_outsiders(before: [Card], after: [Card], name: Str, direction: Direction) {
  require differ_only_in_years(before, after)
  claim passed_two_outsiders(after, name, direction)
    == passed_two_outsiders(before, name, direction)
}
