// Telling a single stray card from a whole school that has shifted. Only each card's latest answer
// counts, so a finding goes away as soon as she puts it right.
import ./card { Card, Direction, by_date }
import ./span { Span }

// Two cards can easily slip the same way by chance.
const cards_for_a_shift = 3

pub data School { key name: Text, cards: List<Card> }

// The schools from earliest to latest, with the cards that belong to none as one that has no name.
pub fn schools(cards: [Card]) -> List<School> {
  by_date(cards)
    .group_by(card => copy card.school)
    .map((name, members) => School { name, cards: members })
}

pub fn school_named(cards: [Card], name: Str) -> School {
  claim every card in result.cards { card.school == name and cards.has(card) }

  School { name, cards: by_date(cards.filter(card => card.school == name)) }
}

pub fn School.span(self) -> Span? {
  from = try @cards.map(card => card.span.from).min()
  to = try @cards.map(card => card.span.to).max()
  Span { from, to }
}

pub fn School.tried(self) -> Int { @cards.count(card => not card.is_new()) }

pub fn School.right(self) -> Int { @cards.count(card => card.was_right()) }

pub fn School.slipped(self, direction: Direction) -> Int {
  @cards.count(card => card.miss()?.direction == direction)
}

fn School.has_shifted(self, direction: Direction) -> Bool {
  slipped = @slipped(direction)
  against = @slipped(direction.opposite())
  not @name.is_empty()
    and slipped >= @cards.size.clamp(2, cards_for_a_shift)
    and 2 * slipped > @tried()
    and slipped >= 3 * against
}

// `years` is the median of the cards' misses, each of which is the least that it can be out by.
pub data Shift { direction: Direction, years: Int }

pub fn School.shift(self) -> Shift? {
  // A school is only blamed if most of the cards that she has tried, and never just one, went the
  // way that's reported.
  claim if result is some(shift) {
    @slipped(shift.direction) >= 2 and 2 * @slipped(shift.direction) > @tried()
  }

  // If three or more were tried and they all went one way, that's never overlooked.
  claim every direction: Direction {
    if @name != "" and @slipped(direction) == @tried() >= 3 { result?.direction == direction }
  }

  direction: Direction = if @has_shifted(:early) { :early } else { :late }
  if not @has_shifted(direction) { return none }

  misses = @cards.filter_map(card => card.miss()).filter(miss => miss.direction == direction)
  years = misses.map(miss => miss.years).sorted()
  Shift { direction, years: years[(years.size - 1) / 2] }
}

// A row only shows order, so one school that's too early looks just like the one before it being
// too late. If most of a shift's misses were against one other school, this names it.
pub fn School.rival(self, cards: [Card]) -> Text? {
  shift = try @shift()
  misses = @cards.filter_map(card => card.miss()).filter(miss => miss.direction == shift.direction)
  names = misses.filter_map(miss => cards.first_where(card => card.id == miss.passed)?.school)
  others = names.filter(name => name != @name)
  others.first_where(name => name != "" and 2 * others.count(other => other == name) > others.size)
}

// What lies behind a card's miss.
pub type Cause =
  | with_school  // It has moved with its school.
  | stray        // Its schoolmates are mostly in place, or it has none.
  | unclear      // Too few of its schoolmates have been right to say.

pub fn School.cause(self, direction: Direction) -> Cause {
  claim (result == :with_school) == (@shift()?.direction == direction)

  if @shift() is some(shift) {
    return if shift.direction == direction { :with_school } else { :stray }
  }

  is_alone = @name.is_empty() or @cards.size == 1
  missed = @slipped(:early) + @slipped(:late)
  if is_alone or @right() > missed { :stray } else { :unclear }
}

pub fn shifted_schools(cards: [Card]) -> List<School> {
  schools(cards).filter(school => school.shift() is not none)
}

// The cards whose latest answer was a miss with this cause.
pub fn missed_as(cards: [Card], cause: Cause) -> List<Card> {
  schools(cards).flat_map(school => {
    school.cards.filter(card => card.miss() is some(miss) and school.cause(miss.direction) == cause)
  })
}
