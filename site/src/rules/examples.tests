// Cards for the tests to use.
import json
import ./card { Answer, Card, Direction, Estimate, Miss }
import ./deck { Deck }
import ./round { Round }
import ./span { Span, Year }

// An event, whose id and title are its year.
pub fn event(year: Year, school: Str = "", answers: List<Answer> = []) -> Card {
  Card { id: year, title: "{year}", span: Span { from: year, to: year }, school, answers }
}

pub fn known(year: Year, school: Str = "") -> Card {
  event(year, school: school, answers: [:right, :right])
}

pub fn slipped(
  year: Year,
  school: Str,
  direction: Direction,
  years: u32,
  passed: Int = 0,
  also_passed: List<Int> = [],
) -> Card {
  event(year, school: school, answers: [:missed(Miss { direction, years, passed, also_passed })])
}

// The card once she has given it this year.
pub fn guessed(card: Card, year: Year, appraisal: Int = 1) -> Card {
  Card { ..card, estimate: Estimate { year, appraisal } }
}

// A deck with this round under way, and its cards just as they're given.
pub fn in_mid_row(cards: [Card], round: Round) -> Deck {
  json.decode<Deck>(
    "\{\"cards\":{json.encode(cards)},\"stage\":\{\"placing\":{json.encode(round)}}}"
  )
}

// The deck once she has checked a row in this order, in which the anchors were pinned.
pub fn after_row(cards: [Card], row: [Card]) -> Deck {
  anchors = row.filter(card => card.is_anchor(:twenty))
  var round = Round(:drill, anchors, row.filter(card => not anchors.has(card)))
  for at, card in row { round.place(card.id, at) }

  var deck = in_mid_row(cards, round)
  deck.check()
  deck
}

pub fn ids(cards: [Card]) -> List<Int> { cards.map(card => card.id) }
