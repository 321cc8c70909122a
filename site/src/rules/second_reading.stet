// A notice's second reading, which is that another school has shifted the other way. The code calls
// that school the rival.
import ./card { Card, Direction }
import ./counting { CountedMiss, are_those_that_count, ids_passed, misses_that_count, went_outside }
import ./shifts { School }

part proofs/second_reading

// How many of a school's misses in this direction went past a card of the `rival` school.
spec fn went_against(cards: [Card], name: Str, direction: Direction, rival: Str) -> Int {
  cards.count(card => {
    card.school == name
      and cards.any(other => other.school == rival and went_outside(card, direction, other))
  })
}

// A row only shows order, so one school that's too early looks just like the one before it being
// too late. If most of a shift's misses went past one other school, this names it.
pub fn rival_of(school: School, cards: [Card]) -> Text? {
  // "Those misses were mostly against…" is true of the misses that the notice counts.
  claim if result is some(rival) {
    school.shift is some(shift)
      and rival != ""
      and rival != school.name
      and 2 * went_against(cards, school.name, shift.direction, rival) > shift.misses
  }

  claim if result is some(rival) and school.shift is some(shift) {
    any card in cards {
      any other in cards {
        card.school == school.name
          and other.school == rival
          and went_outside(card, shift.direction, other)
      }
    }
  }

  // If that's true of any school, one is named, and no other was passed by more of the misses.
  claim if school.shift is some(shift) {
    every other in cards {
      passes = went_against(cards, school.name, shift.direction, other.school)
      if other.school != "" and 2 * passes > shift.misses {
        result is some(rival) and went_against(cards, school.name, shift.direction, rival) >= passes
      }
    }
  }

  shift = try school.shift
  found = misses_that_count(cards, school.name, shift.direction)
  outsiders = ids_passed(found)
  passed = cards.filter(card => outsiders.has(card.id) and card.school != school.name)
  proof passes_are_the_decks(found, cards, school.name, shift.direction)
  proof no_school_is_overlooked(found, passed)
  (rival, passes) = try most_passed(found, passed)
  if 2 * passes > shift.misses { rival } else { none }
}

spec fn passes_of(found: [CountedMiss], school: Str) -> Int {
  found.count(counted => counted.passed.any(other => other.school == school))
}

// Of the schools that were passed, the one that the most misses went past, and how many did. A tie
// goes to the one that more of them were measured against.
fn most_passed(found: [CountedMiss], passed: [Card]) -> (Text, Int)? {
  claim if result is some((school, passes)) {
    school != ""
      and passed.any(card => card.school == school)
      and passes == passes_of(found, school)
  }

  claim every card in passed {
    if card.school != "" {
      result is some((_, passes)) and passes >= passes_of(found, card.school)
    }
  }

  names = Set.of(passed.map(card => card.school)).keys().filter(name => name != "")
  best = try names.max_by(name => tally(found, name))
  (best, tally(found, best).0)
}

// How many of these misses went past one of the school's cards, and how many were measured against
// one.
fn tally(found: [CountedMiss], school: Str) -> (Int, Int) {
  claim result.0 == passes_of(found, school)

  (
    found.count(counted => counted.passed.any(card => card.school == school)),
    found.count(
      counted => counted.passed.any(
        card => card.school == school and card.id == counted.miss.passed
      )
    ),
  )
}
