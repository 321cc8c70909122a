// Finding the schools that have shifted. Only each card's latest answer counts, so a notice goes
// away as soon as right answers are recorded (see held.stet).
import ./card { Card, Direction, Miss, by_date, differ_only_in_years, have_distinct_ids }
import ./counting {
  CountedMiss, are_ids_passed, are_those_that_count, counts, ids_passed, is_accurate,
  misses_that_count, went_outside,
}
import ./median
import ./span { Span }

part proofs/shifts

// Two cards can easily slip the same way by chance.
const cards_for_a_shift = 3

// If a school has only gone past one outside card, that card may be the one that's out of place.
const outsiders_for_a_shift = 2

// `misses` is how many misses count toward it. `years` is their median, and each of them is the
// least that its card can be out by.
pub data Shift { direction: Direction, misses: Size, years: Int }

pub data School { key name: Text, cards: List<Card>, shift: Shift? }

// Whether this has all of the deck's cards that have its name, no others, and their shift.
pub spec fn describes(school: School, cards: [Card]) -> Bool {
  is_permutation(school.cards, cards.filter(card => card.school == school.name))
    and (every direction: Direction {
      (school.shift?.direction == direction) == meets_the_rule(cards, school.name, direction)
    })
    and if school.shift is some(shift) {
      shift.misses == counted_in(cards, school.name, shift.direction)
        and has_median_size(shift, cards, school.name)
    }
}

// The schools from earliest to latest, with the cards that belong to none as one that has no name.
pub fn schools(cards: [Card]) -> List<School> {
  claim every school in result { school.shift == shift_of(cards, school.name) }
  claim every school in result { describes(school, cards) }
  claim every card in cards { result.any(school => school.name == card.school) }
  claim result.all_distinct(school => school.name)

  by_date(cards)
    .group_by(card => copy card.school)
    .map((name, members) => School { name, cards: members, shift: shift_of(cards, name) })
}

pub fn school_named(cards: [Card], name: Str) -> School {
  claim every card in result.cards { card.school == name and cards.has(card) }
  claim result.shift == shift_of(cards, name)
  claim if have_distinct_ids(cards) { have_distinct_ids(result.cards) }
  claim result.name == name and describes(result, cards)

  members = by_date(cards.filter(card => card.school == name))
  School { name, cards: members, shift: shift_of(cards, name) }
}

pub fn School.span(self) -> Span? {
  from = try @cards.map(card => card.span.from).min()
  to = try @cards.map(card => card.span.to).max()
  Span { from, to }
}

pub fn School.tried(self) -> Int { @cards.count(card => not card.is_new()) }

// The notice's "3 of the 5 cards you've tried" is true of the deck.
pub proof fn notice_counts_the_deck(school: School, cards: [Card]) {
  claim if describes(school, cards) and school.shift is some(shift) {
    shift.misses == counted_in(cards, school.name, shift.direction)
      and school.tried() == tried_in(cards, school.name)
      and shift.misses <= school.tried()
  }

  members = cards.filter(card => card.school == school.name)
  prove members.count(card => not card.is_new()) == tried_in(cards, school.name)
  prove if describes(school, cards) { school.tried() == members.count(card => not card.is_new()) }
}

pub fn School.right(self) -> Int { @cards.count(card => card.was_right()) }

// How many of its cards were last missed this way, whether or not those misses count.
pub fn School.missed(self, direction: Direction) -> Int {
  @cards.count(card => card.miss()?.direction == direction)
}

// How many of a school's misses count in this direction.
pub spec fn counted_in(cards: [Card], name: Str, direction: Direction) -> Int {
  cards.count(card => card.school == name and counts(card, direction, cards))
}

spec fn is_out_by(card: Card, years: Int) -> Bool {
  card.miss() is some(miss) and miss.years >= years
}

// How many of the misses that count are of at least this many years.
spec fn counted_from(cards: [Card], name: Str, direction: Direction, years: Int) -> Int {
  cards.count(
    card => card.school == name and counts(card, direction, cards) and is_out_by(card, years)
  )
}

// A shift's size is the median of the misses that count, or the lower of the middle two. So more
// than half of those cards really are out by "that many years or more".
spec fn has_median_size(shift: Shift, cards: [Card], name: Str) -> Bool {
  2 * counted_from(cards, name, shift.direction, shift.years) > shift.misses
    and 2 * counted_from(cards, name, shift.direction, shift.years + 1) <= shift.misses
}

// Whether a school's misses in this direction went past two different cards outside it.
spec fn passed_two_outsiders(cards: [Card], name: Str, direction: Direction) -> Bool {
  any one in cards {
    any another in cards {
      one.id != another.id
        and cards.any(card => card.school == name and went_outside(card, direction, one))
        and cards.any(card => card.school == name and went_outside(card, direction, another))
    }
  }
}

spec fn tried_in(cards: [Card], name: Str) -> Int {
  cards.count(card => card.school == name and not card.is_new())
}

pub spec fn meets_the_rule(cards: [Card], name: Str, direction: Direction) -> Bool {
  misses = counted_in(cards, name, direction)
  name != ""
    and (misses >= 3 or misses == cards.count(card => card.school == name) == 2)
    and 2 * misses > tried_in(cards, name)
    and misses >= 3 * counted_in(cards, name, direction.opposite())
    and passed_two_outsiders(cards, name, direction)
}

fn shift_of(cards: [Card], name: Str) -> Shift? {
  // A school is only blamed if most of the cards that she has tried, and never just one, went the
  // way that's reported, past a card outside it.
  claim if result is some(shift) {
    shift.misses == counted_in(cards, name, shift.direction)
      and shift.misses >= 2
      and 2 * shift.misses > tried_in(cards, name)
  }

  // No school is blamed on the evidence of one outside card, or of its own cards alone.
  claim if result is some(shift) { passed_two_outsiders(cards, name, shift.direction) }

  // Misses that meet the rule are never overlooked, and no others are a shift.
  claim every direction: Direction {
    (result?.direction == direction) == meets_the_rule(cards, name, direction)
  }

  claim if result is some(shift) { has_median_size(shift, cards, name) }

  members = cards.filter(card => card.school == name)
  if name.is_empty() or members.size < 2 { return none }

  early = evidence(cards, name, :early)
  late = evidence(cards, name, :late)
  (toward, against) = if early.misses.size > late.misses.size {
    (early, late)
  } else {
    (late, early)
  }

  misses = toward.misses.size
  prove members.count(card => not card.is_new()) == tried_in(cards, name)
  has_shifted = misses >= min(members.size, cards_for_a_shift)
    and 2 * misses > members.count(card => not card.is_new())
    and misses >= 3 * against.misses.size
    and toward.outsiders.size >= outsiders_for_a_shift
  if not has_shifted { return none }

  Shift { direction: toward.direction, misses: misses, years: median_years(toward.misses) }
}

fn median_years(misses: [Miss]) -> u32 {
  require misses.size > 0
  claim 2 * misses.count(miss => miss.years >= result) > misses.size
  claim 2 * misses.count(miss => miss.years >= result + 1) <= misses.size

  median.lower_median(misses.map(miss => miss.years))
}

// A school's misses that count in one direction, and the ids of the outside cards that they passed.
data Evidence { direction: Direction, misses: List<Miss>, outsiders: Set<Int> }

fn evidence(cards: [Card], name: Str, direction: Direction) -> Evidence {
  claim result.direction == direction and result.misses.size == counted_in(cards, name, direction)
  claim every years in 0..=Int(u32.max_value()) + 1 {
    result.misses.count(miss => miss.years >= years) == counted_from(cards, name, direction, years)
  }

  claim (result.outsiders.size >= 2) == passed_two_outsiders(cards, name, direction)

  found = misses_that_count(cards, name, direction)
  (misses, outsiders) = (found.map(counted => counted.miss), ids_passed(found))
  proof sizes_are_the_decks(found, cards, name, direction)
  proof outsiders_are_the_decks(found, outsiders, cards, name, direction)
  Evidence { direction, misses, outsiders }
}

// The misses that this school's notice counts, which are those that count in the direction of its
// shift. There are none if it hasn't shifted.
pub fn held_misses(cards: [Card], name: Str) -> List<CountedMiss> {
  claim every counted in result {
    cards.has(counted.card)
      and counted.card.school == name
      and is_accurate(counted, cards)
      and not counted.passed.is_empty()
      and meets_the_rule(cards, name, counted.miss.direction)
  }

  claim every card in cards {
    if card.school == name
        and card.miss() is some(miss)
        and meets_the_rule(cards, name, miss.direction)
        and counts(card, miss.direction, cards) {
      result.any(counted => counted.card == card)
    }
  }

  shift = shift_of(cards, name) else return []
  misses_that_count(cards, name, shift.direction)
}

// There's a notice for each of these.
pub fn shifted_schools(cards: [Card]) -> List<School> {
  // It has every school that meets the rule, once, and no other.
  claim every name: Text {
    every direction: Direction {
      result.any(school => school.name == name and school.shift?.direction == direction)
        == meets_the_rule(cards, name, direction)
    }
  }

  claim result.all_distinct(school => school.name)
  claim every school in result { school.shift is not none and describes(school, cards) }

  schools(cards).filter(school => school.shift is not none)
}
