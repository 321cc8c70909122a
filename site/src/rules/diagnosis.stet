// Telling a single stray card from a whole school that has shifted. Only each card's latest answer
// counts, so a finding goes away as soon as right answers are recorded (see held.stet).
import ./card { Card, Direction, Miss, by_date, differ_only_in_years, have_distinct_ids }
import ./span { Span }

part proofs/diagnosis

// Two cards can easily slip the same way by chance.
const cards_for_a_shift = 3

// If a school has only gone past one outside card, that card may be the one that's out of place.
const outsiders_for_a_shift = 2

// `misses` is how many misses count toward it. `years` is their median, and each of them is the
// least that its card can be out by.
pub data Shift { direction: Direction, misses: Size, years: Int }

pub data School { key name: Text, cards: List<Card>, shift: Shift? }

// Whether this has all of the deck's cards that have its name, no others, and their shift.
spec fn describes(school: School, cards: [Card]) -> Bool {
  is_permutation(school.cards, cards.filter(card => card.school == school.name))
    and (every direction: Direction {
      (school.shift?.direction == direction) == meets_the_rule(cards, school.name, direction)
    })
    and if school.shift is some(shift) {
      shift.misses == counted(cards, school.name, shift.direction)
        and has_median_size(shift, cards, school.name)
    }
}

// The schools from earliest to latest, with the cards that belong to none as one that has no name.
pub fn schools(cards: [Card]) -> List<School> {
  claim every school in result { school.shift == shift_of(cards, school.name) }
  claim every school in result { describes(school, cards) }
  claim every card in cards { result.any(school => school.name == card.school) }
  claim result.all_distinct(school => school.name)

  by_date(cards)
    .group_by(card => copy card.school)
    .map((name, members) => School { name, cards: members, shift: shift_of(cards, name) })
}

pub fn school_named(cards: [Card], name: Str) -> School {
  claim every card in result.cards { card.school == name and cards.has(card) }
  claim result.shift == shift_of(cards, name)
  claim if have_distinct_ids(cards) { have_distinct_ids(result.cards) }
  claim result.name == name and describes(result, cards)

  members = by_date(cards.filter(card => card.school == name))
  School { name, cards: members, shift: shift_of(cards, name) }
}

pub fn School.span(self) -> Span? {
  from = try @cards.map(card => card.span.from).min()
  to = try @cards.map(card => card.span.to).max()
  Span { from, to }
}

pub fn School.tried(self) -> Int { @cards.count(card => not card.is_new()) }

// The notice's "3 of the 5 cards you've tried" is true of the deck.
pub proof fn notice_counts_the_deck(school: School, cards: [Card]) {
  claim if describes(school, cards) and school.shift is some(shift) {
    shift.misses == counted(cards, school.name, shift.direction)
      and school.tried() == tried_in(cards, school.name)
      and shift.misses <= school.tried()
  }

  members = cards.filter(card => card.school == school.name)
  prove members.count(card => not card.is_new()) == tried_in(cards, school.name)
  prove if describes(school, cards) { school.tried() == members.count(card => not card.is_new()) }
}

pub fn School.right(self) -> Int { @cards.count(card => card.was_right()) }

pub fn School.slipped(self, direction: Direction) -> Int {
  @cards.count(card => card.miss()?.direction == direction)
}

// Whether this card's latest answer was a miss in this direction that went past the other card,
// from outside its school. By today's dates, that card has to lie wholly on that side of it.
pub spec fn went_outside(card: Card, direction: Direction, other: Card) -> Bool {
  card.miss() is some(miss)
    and miss.direction == direction
    and (miss.passed == other.id or miss.also_passed.has(other.id))
    and other.school != card.school
    and if direction == :early {
      other.span.to < card.span.from
    } else {
      card.span.to < other.span.from
    }
}

pub spec fn counts(card: Card, direction: Direction, cards: [Card]) -> Bool {
  cards.any(other => went_outside(card, direction, other))
}

// How many of a school's misses count in this direction.
spec fn counted(cards: [Card], name: Str, direction: Direction) -> Int {
  cards.count(card => card.school == name and counts(card, direction, cards))
}

spec fn is_out_by(card: Card, years: Int) -> Bool {
  card.miss() is some(miss) and miss.years >= years
}

// How many of the misses that count are of at least this many years.
spec fn counted_from(cards: [Card], name: Str, direction: Direction, years: Int) -> Int {
  cards.count(
    card => card.school == name and counts(card, direction, cards) and is_out_by(card, years)
  )
}

// A shift's size is the median of the misses that count, or the lower of the middle two. So more
// than half of those cards really are out by "that many years or more".
spec fn has_median_size(shift: Shift, cards: [Card], name: Str) -> Bool {
  2 * counted_from(cards, name, shift.direction, shift.years) > shift.misses
    and 2 * counted_from(cards, name, shift.direction, shift.years + 1) <= shift.misses
}

// Whether a school's misses in this direction went past two different cards outside it.
spec fn passed_two_outsiders(cards: [Card], name: Str, direction: Direction) -> Bool {
  any one in cards {
    any another in cards {
      one.id != another.id
        and cards.any(card => card.school == name and went_outside(card, direction, one))
        and cards.any(card => card.school == name and went_outside(card, direction, another))
    }
  }
}

spec fn tried_in(cards: [Card], name: Str) -> Int {
  cards.count(card => card.school == name and not card.is_new())
}

pub spec fn meets_the_rule(cards: [Card], name: Str, direction: Direction) -> Bool {
  misses = counted(cards, name, direction)
  name != ""
    and (misses >= 3 or misses == cards.count(card => card.school == name) == 2)
    and 2 * misses > tried_in(cards, name)
    and misses >= 3 * counted(cards, name, direction.opposite())
    and passed_two_outsiders(cards, name, direction)
}

fn shift_of(cards: [Card], name: Str) -> Shift? {
  // A school is only blamed if most of the cards that she has tried, and never just one, went the
  // way that's reported, past a card outside it.
  claim if result is some(shift) {
    shift.misses == counted(cards, name, shift.direction)
      and shift.misses >= 2
      and 2 * shift.misses > tried_in(cards, name)
  }

  // No school is blamed on the evidence of one outside card, or of its own cards alone.
  claim if result is some(shift) { passed_two_outsiders(cards, name, shift.direction) }

  // Misses that meet the rule are never overlooked, and no others are a shift.
  claim every direction: Direction {
    (result?.direction == direction) == meets_the_rule(cards, name, direction)
  }

  claim if result is some(shift) { has_median_size(shift, cards, name) }

  members = cards.filter(card => card.school == name)
  if name.is_empty() or members.size < 2 { return none }

  early = evidence(cards, name, :early)
  late = evidence(cards, name, :late)
  (toward, against) = if early.misses.size > late.misses.size {
    (early, late)
  } else {
    (late, early)
  }

  slipped = toward.misses.size
  prove members.count(card => not card.is_new()) == tried_in(cards, name)
  has_shifted = slipped >= min(members.size, cards_for_a_shift)
    and 2 * slipped > members.count(card => not card.is_new())
    and slipped >= 3 * against.misses.size
    and toward.outsiders.size >= outsiders_for_a_shift
  if not has_shifted { return none }

  Shift { direction: toward.direction, misses: slipped, years: median_years(toward.misses) }
}

fn median_years(misses: [Miss]) -> u32 {
  require misses.size > 0
  claim 2 * misses.count(miss => miss.years >= result) > misses.size
  claim 2 * misses.count(miss => miss.years >= result + 1) <= misses.size

  lower_median(misses.map(miss => miss.years))
}

pub fn lower_median(distances: [u32]) -> u32 {
  require distances.size > 0
  claim 2 * distances.count(it => it >= result) > distances.size
  claim 2 * distances.count(it => it >= result + 1) <= distances.size

  years = distances.sorted()
  middle = (years.size - 1) / 2
  median = years[middle]
  proof splits_at(years, middle + 1, median + 1)
  median
}

proof fn splits_at(years: [u32], at: Int, least: Int) {
  require 0 <= at <= years.size
  claim if years[at..].all(it => it >= least) { years.count(it => it >= least) >= years.size - at }
  claim if years[..at].all(it => it < least) { years.count(it => it >= least) <= years.size - at }
}

// A school's misses that count in one direction, and the ids of the outside cards that they passed.
data Evidence { direction: Direction, misses: List<Miss>, outsiders: Set<Int> }

fn evidence(cards: [Card], name: Str, direction: Direction) -> Evidence {
  claim result.direction == direction and result.misses.size == counted(cards, name, direction)
  claim every years in 0..=Int(u32.max_value()) + 1 {
    result.misses.count(miss => miss.years >= years) == counted_from(cards, name, direction, years)
  }

  claim (result.outsiders.size >= 2) == passed_two_outsiders(cards, name, direction)

  found = slips(cards, name, direction)
  (misses, outsiders) = (found.map(slip => slip.miss), ids_passed(found))
  spec counting = found.map(slip => slip.card)
  prove every years in 0..=Int(u32.max_value()) + 1 {
    misses.count(miss => miss.years >= years) == counted_from(cards, name, direction, years)
  } by {
    prove misses.count(miss => miss.years >= years)
      == found.count(slip => is_out_by(slip.card, years))
    prove found.count(slip => is_out_by(slip.card, years))
      == counting.count(card => is_out_by(card, years))
  }

  prove every id in outsiders {
    any other in cards {
      other.id == id
        and cards.any(card => card.school == name and went_outside(card, direction, other))
    }
  }

  prove every other in cards {
    every card in cards {
      if card.school == name and went_outside(card, direction, other) { outsiders.has(other.id) }
    }
  }

  prove if outsiders.size >= 2 {
    outsiders.keys()[0] != outsiders.keys()[1]
      and outsiders.has(outsiders.keys()[0])
      and outsiders.has(outsiders.keys()[1])
  }

  Evidence { direction, misses, outsiders }
}

fn ids_passed(found: [Slip]) -> Set<Int> {
  claim every id in result {
    any slip in found { slip.passed.any(card => card.id == id) }
  }

  claim every slip in found {
    every card in slip.passed { result.has(card.id) }
  }

  Set.of(found.flat_map(slip => slip.passed.map(card => card.id)))
}

// A miss that counts, and the cards outside its school that it went past.
pub data Slip { card: Card, miss: Miss, passed: List<Card> }

// Whether this has the card's latest miss, and just the deck's cards that it went outside past.
spec fn is_slip(slip: Slip, cards: [Card]) -> Bool {
  slip.card.miss() == some(slip.miss)
    and (every other in slip.passed {
      cards.has(other) and went_outside(slip.card, slip.miss.direction, other)
    })
    and every other in cards {
      if went_outside(slip.card, slip.miss.direction, other) { slip.passed.has(other) }
    }
}

// The misses that this school's notice counts, if it has one.
pub fn counted_slips(cards: [Card], name: Str) -> List<Slip> {
  claim every slip in result {
    cards.has(slip.card)
      and slip.card.school == name
      and is_slip(slip, cards)
      and not slip.passed.is_empty()
      and meets_the_rule(cards, name, slip.miss.direction)
  }

  claim every card in cards {
    if card.school == name
        and card.miss() is some(miss)
        and meets_the_rule(cards, name, miss.direction)
        and counts(card, miss.direction, cards) {
      result.any(slip => slip.card == card)
    }
  }

  shift = shift_of(cards, name) else return []
  slips(cards, name, shift.direction)
}

// A school that slides keeps its own order, so a miss only counts if it went past a card that's now
// in the deck and outside the school.
fn slips(cards: [Card], name: Str, direction: Direction) -> List<Slip> {
  claim result.map(slip => slip.card)
    == cards.filter(card => card.school == name and counts(card, direction, cards))
  claim every slip in result { slip.miss.direction == direction and is_slip(slip, cards) }
  claim every slip in result {
    cards.has(slip.card) and slip.card.school == name and not slip.passed.is_empty()
  }

  claim every card in cards {
    if card.school == name and counts(card, direction, cards) {
      result.any(slip => slip.card == card)
    }
  }

  missed = cards.filter(card => card.school == name and card.miss()?.direction == direction)

  prove missed.filter(it => counts(it, direction, cards))
    == cards.filter(card => card.school == name and counts(card, direction, cards))
  by_id = named_by_id(cards, missed)
  var found = List<Slip>()
  for at, card in missed {
    invariant found.map(slip => slip.card)
      == missed[..at].filter(it => counts(it, direction, cards))

    miss = card.miss() else panic("it was missed")
    prove card.went_past() == miss.went_past()
    named = looked_up(miss.went_past(), by_id)
    prove every other in cards {
      if miss.went_past().has(other.id) { named.has(other) }
    }

    slip = Slip { card, miss, passed: outsiders_passed(card, named) }
    prove is_slip(slip, cards)
    prove if not slip.passed.is_empty() {
      cards.has(slip.passed[0]) and went_outside(card, direction, slip.passed[0])
    }

    prove slip.passed.is_empty() != counts(card, direction, cards)
    if not slip.passed.is_empty() { found.push(slip) }
  }

  found
}

// The cards that these misses name, so that each miss of a large school needn't search the deck.
fn named_by_id(cards: [Card], missed: [Card]) -> Map<Int, List<Card>> {
  claim every _, group in result {
    every card in group { cards.has(card) }
  }

  claim every card in missed {
    every other in cards {
      if card.went_past().has(other.id) { result.get(other.id) is some(group) and group.has(other) }
    }
  }

  ids = Set.of(missed.flat_map(card => card.went_past()))
  cards.filter(card => ids.has(card.id)).group_by(card => card.id)
}

fn looked_up(ids: [Int], by_id: Map<Int, List<Card>>) -> List<Card> {
  claim every card in result {
    any id in ids { by_id.get(id) is some(group) and group.has(card) }
  }

  claim every id in ids {
    if by_id.get(id) is some(group) {
      every card in group { result.has(card) }
    }
  }

  ids.flat_map(id => by_id.get(id) else [])
}

// Those of these cards that the card's latest answer went past, outside its school. One whose dates
// have since been corrected may no longer be on that side.
pub fn outsiders_passed(card: Card, cards: [Card]) -> List<Card> {
  claim every other in result {
    cards.has(other) and card.miss() is some(miss) and went_outside(card, miss.direction, other)
  }

  claim every other in cards {
    if card.miss() is some(miss) and went_outside(card, miss.direction, other) { result.has(other) }
  }

  miss = card.miss() else return []
  ids = miss.went_past()
  cards.filter(other => {
    ids.has(other.id)
      and other.school != card.school
      and miss.direction.leads(card.span, other.span)
  })
}

// How many of a school's misses in this direction went past a card of the `rival` school.
spec fn went_against(cards: [Card], name: Str, direction: Direction, rival: Str) -> Int {
  cards.count(card => {
    card.school == name
      and cards.any(other => other.school == rival and went_outside(card, direction, other))
  })
}

// A row only shows order, so one school that's too early looks just like the one before it being
// too late. If most of a shift's misses went past one other school, this names it.
pub fn School.rival(self, cards: [Card]) -> Text? {
  // "Those misses were mostly against…" is true of the misses that the notice counts.
  claim if result is some(rival) {
    @shift is some(shift)
      and rival != ""
      and rival != @name
      and 2 * went_against(cards, @name, shift.direction, rival) > shift.misses
  }

  claim if result is some(rival) and @shift is some(shift) {
    any card in cards {
      any other in cards {
        card.school == @name
          and other.school == rival
          and went_outside(card, shift.direction, other)
      }
    }
  }

  // If that's true of any school, one is named, and no other was passed by more of the misses.
  claim if @shift is some(shift) {
    every other in cards {
      passes = went_against(cards, @name, shift.direction, other.school)
      if other.school != "" and 2 * passes > shift.misses {
        result is some(rival) and went_against(cards, @name, shift.direction, rival) >= passes
      }
    }
  }

  shift = try @shift
  found = slips(cards, @name, shift.direction)
  outsiders = ids_passed(found)
  passed = cards.filter(card => outsiders.has(card.id) and card.school != @name)
  prove every school: Text {
    passes_of(found, school) == went_against(cards, @name, shift.direction, school)
  } by {
    prove every slip in found {
      slip.passed.any(other => other.school == school) == cards.any(
        other => other.school == school and went_outside(slip.card, shift.direction, other)
      )
    }

    prove passes_of(found, school) == found
      .map(slip => slip.card)
      .count(
        card => cards.any(
          other => other.school == school and went_outside(card, shift.direction, other)
        )
      )
  }

  prove every slip in found {
    every other in slip.passed { passed.has(other) }
  }

  prove every school: Text {
    if passes_of(found, school) > 0 { passed.any(card => card.school == school) }
  }

  (rival, passes) = try most_passed(found, passed)
  if 2 * passes > shift.misses { rival } else { none }
}

spec fn passes_of(found: [Slip], school: Str) -> Int {
  found.count(slip => slip.passed.any(other => other.school == school))
}

// Of the schools that were passed, the one that the most misses went past, and how many did. A tie
// goes to the one that more of them were measured against.
fn most_passed(found: [Slip], passed: [Card]) -> (Text, Int)? {
  claim if result is some((school, passes)) {
    school != ""
      and passed.any(card => card.school == school)
      and passes == passes_of(found, school)
  }

  claim every card in passed {
    if card.school != "" {
      result is some((_, passes)) and passes >= passes_of(found, card.school)
    }
  }

  names = Set.of(passed.map(card => card.school)).keys().filter(name => name != "")
  best = try names.max_by(name => tally(found, name))
  (best, tally(found, best).0)
}

// How many of these misses went past one of the school's cards, and how many were measured against
// one.
fn tally(found: [Slip], school: Str) -> (Int, Int) {
  claim result.0 == passes_of(found, school)

  (
    found.count(slip => slip.passed.any(card => card.school == school)),
    found.count(
      slip => slip.passed.any(card => card.school == school and card.id == slip.miss.passed)
    ),
  )
}

// What lies behind a card's miss.
pub type Cause =
  | with_school  // It has moved with its school.
  | stray        // Its schoolmates are mostly in place, or it has none.
  | unclear      // Too few of its schoolmates have been right to say.

spec fn cause_by_the_rule(cards: [Card], name: Str, direction: Direction) -> Cause {
  if meets_the_rule(cards, name, direction) { return :with_school }

  members = cards.filter(card => card.school == name)
  is_stray = name == ""
    or members.size == 1
    or members.count(card => card.was_right()) > members.count(card => card.miss() is not none)
    or meets_the_rule(cards, name, direction.opposite())
  if is_stray { :stray } else { :unclear }
}

pub proof fn causes_follow_the_rule(school: School, cards: [Card], direction: Direction) {
  claim if describes(school, cards) {
    school.cause(direction) == cause_by_the_rule(cards, school.name, direction)
  }

  prove school.slipped(:early) + school.slipped(:late)
    == school.cards.count(card => card.miss() is not none)
}

// She's never told to look at one card alone when half of its school has gone the same way.
pub proof fn strays_are_a_minority(school: School, cards: [Card], direction: Direction) {
  claim if describes(school, cards) and school.cause(direction) == :stray {
    school.name == "" or school.cards.size == 1 or 2 * school.slipped(direction) < school.tried()
  }

  notice_counts_the_deck(school, cards)
  prove school.right() + school.slipped(:early) + school.slipped(:late) <= school.tried()
  other_way = direction.opposite()
  prove if describes(school, cards) {
    counted(cards, school.name, other_way) <= school.slipped(other_way)
  }
}

pub fn School.cause(self, direction: Direction) -> Cause {
  claim (result == :with_school) == (@shift?.direction == direction)

  if @shift is some(shift) {
    return if shift.direction == direction { :with_school } else { :stray }
  }

  is_alone = @name.is_empty() or @cards.size == 1
  missed = @slipped(:early) + @slipped(:late)
  if is_alone or @right() > missed { :stray } else { :unclear }
}

// There's a notice for each of these.
pub fn shifted_schools(cards: [Card]) -> List<School> {
  // It has every school that meets the rule, once, and no other.
  claim every name: Text {
    every direction: Direction {
      result.any(school => school.name == name and school.shift?.direction == direction)
        == meets_the_rule(cards, name, direction)
    }
  }

  claim result.all_distinct(school => school.name)
  claim every school in result { school.shift is not none and describes(school, cards) }

  schools(cards).filter(school => school.shift is not none)
}

spec fn is_missed_as(card: Card, cause: Cause, cards: [Card]) -> Bool {
  card.miss() is some(miss) and cause_by_the_rule(cards, card.school, miss.direction) == cause
}

// The cards whose latest answer was a miss with this cause.
pub fn missed_as(cards: [Card], cause: Cause) -> List<Card> {
  claim every card in result { cards.has(card) and is_missed_as(card, cause, cards) }
  claim every card in cards {
    if is_missed_as(card, cause, cards) { result.has(card) }
  }

  all = schools(cards)
  var missed = List<Card>()
  for at, school in all {
    invariant every done in all[..at] {
      every card in cards {
        if card.school == done.name and is_missed_as(card, cause, cards) { missed.has(card) }
      }
    }

    missed += missed_in(school, cause, cards)
  }

  missed
}

fn missed_in(school: School, cause: Cause, cards: [Card]) -> List<Card> {
  proved require describes(school, cards)
  claim every card in result { cards.has(card) and is_missed_as(card, cause, cards) }
  claim every card in cards {
    if card.school == school.name and is_missed_as(card, cause, cards) { result.has(card) }
  }

  // The rule is needed for misses in either direction.
  prove every direction: Direction {
    school.cause(direction) == cause_by_the_rule(cards, school.name, direction)
  } by {
    causes_follow_the_rule(school, cards, direction)
  }

  school.cards.filter(card => card.miss() is some(miss) and school.cause(miss.direction) == cause)
}
