// Why the school that the code names as a rival is the one that the rule gives.
part of second_reading

// The code counts the misses that it found, and the rule counts the deck's cards. A miss lists just
// the outside cards that it went past, so the two counts agree for every school.
proof fn passes_are_the_decks(
  found: [CountedMiss],
  cards: [Card],
  name: Str,
  direction: Direction,
) {
  require are_those_that_count(found, cards, name, direction)
  claim every school: Text {
    passes_of(found, school) == went_against(cards, name, direction, school)
  }

  prove every school: Text {
    passes_of(found, school) == went_against(cards, name, direction, school)
  } by {
    prove every counted in found {
      counted.passed.any(other => other.school == school) == cards.any(
        other => other.school == school and went_outside(counted.card, direction, other)
      )
    }

    prove passes_of(found, school) == found
      .map(counted => counted.card)
      .count(
        card => cards.any(other => other.school == school and went_outside(card, direction, other))
      )
  }
}

// The code only tries the schools of the `passed` cards, and no miss went past any other.
proof fn no_school_is_overlooked(found: [CountedMiss], passed: [Card]) {
  require every counted in found {
    every other in counted.passed { passed.has(other) }
  }

  claim every school: Text {
    if passes_of(found, school) > 0 { passed.any(card => card.school == school) }
  }
}
