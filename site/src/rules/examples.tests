// Cards for the tests to use.
import ./card { Answer, Card, Direction, Estimate, Miss }
import ./span { Span, Year }

// An event, whose id and title are its year.
pub fn event(year: Year, school: Str = "", answers: List<Answer> = []) -> Card {
  Card { id: year, title: "{year}", span: Span { from: year, to: year }, school, answers }
}

pub fn known(year: Year, school: Str = "") -> Card {
  event(year, school: school, answers: [:right, :right])
}

pub fn slipped(
  year: Year,
  school: Str,
  direction: Direction,
  years: u32,
  passed: Int = 0,
  also_passed: List<Int> = [],
) -> Card {
  event(year, school: school, answers: [:missed(Miss { direction, years, passed, also_passed })])
}

// The card once she has given it this year.
pub fn guessed(card: Card, year: Year, appraisal: Int = 1) -> Card {
  Card { ..card, estimate: Estimate { year, appraisal } }
}

pub fn ids(cards: [Card]) -> List<Int> { cards.map(card => card.id) }
