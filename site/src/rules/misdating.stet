// Finding the schools that her latest years have wrong. Unlike a shift, that needs no outside card.
import ./card { Card, Direction, by_date }
import ./diagnosis

const cards_to_misdate = 3
const schools_to_share_a_notice = 3

// `wrong` of the school's `appraised` cards are out in this direction, by a median of `years`.
pub data Misdating {
  key school: Text,
  direction: Direction,
  wrong: Size,
  appraised: Size,
  years: Int,
}

pub fn misdating_of(cards: [Card], school: Str) -> Misdating? {
  members = cards.filter(card => card.school == school)
  if school.is_empty() or members.size < 2 { return none }

  (early, late) = (distances(members, :early), distances(members, :late))
  direction = if early.size > late.size { Direction.early } else { :late }
  (toward, against) = if direction == :early { (early, late) } else { (late, early) }
  appraised = members.count(card => card.estimate is not none)
  is_misdated = toward.size >= min(members.size, cards_to_misdate)
    and 2 * toward.size > appraised
    and toward.size >= 3 * against.size
  if not is_misdated { return none }

  Misdating {
    school,
    direction,
    wrong: toward.size,
    appraised,
    years: diagnosis.lower_median(toward),
  }
}

fn distances(cards: [Card], direction: Direction) -> List<u32> {
  cards
    .filter(card => card.wrong_year()?.direction == direction)
    .map(card => card.wrong_year()?.distance else panic("its year is wrong"))
}

// The cards whose latest years are wrong, from earliest to latest.
pub fn wrongly_dated(cards: [Card]) -> List<Card> {
  by_date(cards.filter(card => card.wrong_year() is not none))
}

pub fn misdated_schools(cards: [Card]) -> List<Misdating> {
  suspects = Set.of(wrongly_dated(cards).map(card => card.school)).keys()
  suspects.filter_map(school => misdating_of(cards, school))
}

// The schools that each of this direction's notices lists.
pub fn notices(misdated: [Misdating], direction: Direction) -> List<List<Misdating>> {
  alike = misdated.filter(it => it.direction == direction)
  if alike.size >= schools_to_share_a_notice { [alike] } else { alike.map(it => [it].list()) }
}

// A shift's notice has `school` out in this direction, or else `rival` out in the other. This names
// the one that her years point to.
pub fn pointed_to(cards: [Card], school: Str, direction: Direction, rival: Str) -> Text? {
  fits_first = misdating_of(cards, school)?.direction == direction
  fits_second = misdating_of(cards, rival)?.direction == direction.opposite()
  if fits_first == fits_second { return none }
  if fits_first { school } else { rival }
}
