// Finding the schools that her latest years have wrong. Unlike a shift, that needs no outside card.
import ./card { Card, Direction, Margin, by_date, is_right }
import ./median

const cards_to_misdate = 3
const schools_to_share_a_notice = 3

// `wrong` of the school's `appraised` cards are out in this direction, by a median of `years`.
pub data Misdating {
  key school: Text,
  direction: Direction,
  wrong: Size,
  appraised: Size,
  years: Int,
}

// Whether her latest year for this card is wrong, by at least this much in this direction.
spec fn is_out_by(card: Card, direction: Direction, years: Int, margin: Margin) -> Bool {
  card.estimate is some(latest)
    and not is_right(latest.year, card.span, margin, latest.was_accepted)
    and years
      <= if direction == :early { card.span.from - latest.year } else { latest.year - card.span.to }
}

spec fn out_by(
  cards: [Card],
  school: Str,
  direction: Direction,
  years: Int,
  margin: Margin,
) -> Int {
  cards.count(card => card.school == school and is_out_by(card, direction, years, margin))
}

spec fn appraised_in(cards: [Card], school: Str) -> Int {
  cards.count(card => card.school == school and card.estimate is not none)
}

pub spec fn is_misdated(cards: [Card], school: Str, direction: Direction, margin: Margin) -> Bool {
  wrong = out_by(cards, school, direction, 1, margin)
  school != ""
    and (wrong >= 3 or wrong == cards.count(card => card.school == school) == 2)
    and 2 * wrong > appraised_in(cards, school)
    and wrong >= 3 * out_by(cards, school, direction.opposite(), 1, margin)
}

// Whether the notice's figures are true of the deck. Its years are the median, or the lower of the
// middle two.
spec fn has_true_figures(it: Misdating, cards: [Card], margin: Margin) -> Bool {
  it.wrong == out_by(cards, it.school, it.direction, 1, margin)
    and it.appraised == appraised_in(cards, it.school)
    and 2 * out_by(cards, it.school, it.direction, it.years, margin) > it.wrong
    and 2 * out_by(cards, it.school, it.direction, it.years + 1, margin) <= it.wrong
}

pub fn misdating_of(cards: [Card], school: Str, margin: Margin) -> Misdating? {
  claim every direction: Direction {
    (result?.direction == direction) == is_misdated(cards, school, direction, margin)
  }

  claim if result is some(found) {
    found.school == school and has_true_figures(found, cards, margin)
  }

  members = cards.filter(card => card.school == school)
  if school.is_empty() or members.size < 2 { return none }

  (early, late) =
    (distances(cards, school, :early, margin), distances(cards, school, :late, margin))
  direction = if early.size > late.size { Direction.early } else { :late }
  (toward, against) = if direction == :early { (early, late) } else { (late, early) }
  appraised = members.count(card => card.estimate is not none)
  prove appraised == appraised_in(cards, school)
  meets_the_rule = toward.size >= min(members.size, cards_to_misdate)
    and 2 * toward.size > appraised
    and toward.size >= 3 * against.size
  if not meets_the_rule { return none }

  Misdating { school, direction, wrong: toward.size, appraised, years: median.lower_median(toward) }
}

// How far out each of the school's years is, of those that are wrong in this direction.
fn distances(cards: [Card], school: Str, direction: Direction, margin: Margin) -> List<u32> {
  claim result.size == out_by(cards, school, direction, 1, margin)
  claim every years in result { years >= 1 }
  claim every least in 1..=Int(u32.max_value()) + 1 {
    result.count(years => years >= least) == out_by(cards, school, direction, least, margin)
  }

  var found = List<u32>()
  for at, card in cards {
    invariant every least in 1..=Int(u32.max_value()) + 1 {
      found.count(years => years >= least) == out_by(cards[..at], school, direction, least, margin)
    }

    if card.school == school
        and card.wrong_year(margin) is some(wrong)
        and wrong.direction == direction {
      found.push(wrong.distance)
    }
  }

  found
}

// The cards whose latest years are wrong, from earliest to latest.
pub fn wrongly_dated(cards: [Card], margin: Margin) -> List<Card> {
  claim is_permutation(result, cards.filter(card => card.wrong_year(margin) is not none))

  by_date(cards.filter(card => card.wrong_year(margin) is not none))
}

pub fn misdated_schools(cards: [Card], margin: Margin) -> List<Misdating> {
  // It has every school that meets the rule, once, and no other.
  claim every found in result {
    is_misdated(cards, found.school, found.direction, margin)
      and has_true_figures(found, cards, margin)
  }

  claim every school: Text {
    every direction: Direction {
      if is_misdated(cards, school, direction, margin) {
        result.any(found => found.school == school)
      }
    }
  }

  claim result.all_distinct(found => found.school)

  suspects = Set.of(wrongly_dated(cards, margin).map(card => card.school)).keys()
  prove every school: Text {
    every direction: Direction {
      if is_misdated(cards, school, direction, margin) { suspects.has(school) }
    }
  } by {
    prove if is_misdated(cards, school, direction, margin) {
      any card in cards {
        card.school == school and is_out_by(card, direction, 1, margin)
      }
    }
  }

  var misdated = List<Misdating>()
  for at, school in suspects {
    invariant every found in misdated { suspects[..at].has(found.school) }
    invariant every done in suspects[..at] {
      every direction: Direction {
        if is_misdated(cards, done, direction, margin) {
          misdated.any(found => found.school == done)
        }
      }
    }

    misdated.push(misdating_of(cards, school, margin) else continue)
  }

  misdated
}

// The schools that each of this direction's notices lists.
pub fn notices(misdated: [Misdating], direction: Direction) -> List<List<Misdating>> {
  alike = misdated.filter(it => it.direction == direction)
  if alike.size >= schools_to_share_a_notice { [alike] } else { alike.map(it => [it].list()) }
}

// A shift's notice has `school` out in this direction, or else `rival` out in the other. This names
// the one that her years point to.
pub fn pointed_to(
  cards: [Card],
  school: Str,
  direction: Direction,
  rival: Str,
  margin: Margin,
) -> Text? {
  spec first = is_misdated(cards, school, direction, margin)
  spec second = is_misdated(cards, rival, direction.opposite(), margin)
  claim if first == second {
    result is none
  } else {
    result == if first { school } else { rival }
  }

  fits_first = misdating_of(cards, school, margin)?.direction == direction
  fits_second = misdating_of(cards, rival, margin)?.direction == direction.opposite()
  if fits_first == fits_second { return none }
  if fits_first { school } else { rival }
}
