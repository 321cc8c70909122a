// Cards, rounds and decks for the tests to use.
import json { Json }
import ./card { Answer, Card, Direction, Estimate, Margin, Miss }
import ./deck { Deck, Outcome, Stage }
import ./entry { Entry }
import ./round { Purpose, Round }
import ./sheet { Sheet }
import ./span { Span, Year }

// An event, whose id and title are its year.
pub fn event(year: Year, school: Str = "", answers: List<Answer> = []) -> Card {
  Card { id: year, title: "{year}", span: Span { from: year, to: year }, school, answers }
}

pub fn known(year: Year, school: Str = "") -> Card {
  event(year, school: school, answers: [:right, :right])
}

pub fn slipped(
  year: Year,
  school: Str,
  direction: Direction,
  years: u32,
  passed: Int = 0,
  also_passed: List<Int> = [],
) -> Card {
  event(year, school: school, answers: [:missed(Miss { direction, years, passed, also_passed })])
}

// The card once she has given it this year.
pub fn guessed(card: Card, year: Year, appraisal: Int = 1) -> Card {
  Card { ..card, estimate: Estimate { year, appraisal } }
}

// A deck as it's saved. Unlike a Deck, a test can give it any fields. Those that are none are left
// out of its text.
pub data SavedDeck {
  cards: List<Card>,
  is_invented: Bool? = none,
  level: Int? = none,
  margin: Margin? = none,
  rounds: Int? = none,
  outcomes: List<Outcome>? = none,
  stage: Stage? = none,
  next_id: Int? = none,
}

pub SavedDeck is Json

// A round of just these cards, in which the anchors are pinned and the others are in the hand.
pub fn round_with(cards: [Card], margin: Margin = :twenty, purpose: Purpose = :drill) -> Round {
  anchors = cards.filter(card => card.is_anchor(margin))
  Round(purpose, anchors, cards.filter(card => not anchors.has(card)))
}

// The deck once she has checked a row in this order. Its cards are just as they're given.
pub fn after_row(cards: [Card], row: [Card]) -> Deck {
  var deck =
    json.decode<Deck>(json.encode(SavedDeck { cards, stage: Stage.placing(round_with(row)) }))
  for at, card in row { deck.place(card.id, at) }

  deck.check()
  deck
}

pub fn ids(cards: [Card]) -> List<Int> { cards.map(card => card.id) }

pub fn entry(title: Str, dates: Str, school: Str = "") -> Entry { Entry { title, dates, school } }

// Finishes any appraisal that's under way.
pub fn accept_the_rest(edit deck: Deck) {
  deck.hide_dates()
  :appraising(open) = copy deck.stage else return
  for line in open.lines {
    if line.year() is none { deck.reply(line.card.id, :accepted) }
  }

  deck.check_sheet()
}

pub fn open_sheet(deck: Deck) -> Sheet {
  :appraising(open) = deck.stage else panic("an appraisal is under way")
  open
}
