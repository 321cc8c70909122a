// Choosing the cards to appraise, and the year to claim for each.
import random { Rng }
import ./card { Card }
import ./level { Level }
import ./sheet { Line, Sheet, max_lines }
import ./span { Span, Year, first_year, last_year }

// This many wrong years go on a sheet ahead of their turn.
const wrong_years_first = 2

// Up to `most` of the cards that she has tried: two whose years are wrong, and then any others.
pub fn choose(cards: [Card], most: Size, edit rng: Rng) -> List<Card> {
  require most >= wrong_years_first

  waiting = stalest_first(cards.filter(card => not card.is_new()), edit rng)
  wrong =
    waiting.filter(card => card.wrong_year() is not none).first_items(wrong_years_first).list()
  wrong + waiting.filter(card => not wrong.has(card)).first_items(most - wrong.size)
}

// Half a sheet from each of two schools.
pub fn choose_from_both(cards: [Card], one: Str, other: Str, edit rng: Rng) -> List<Card> {
  first = choose(cards.filter(card => card.school == one), max_lines / 2, edit rng)
  first + choose(cards.filter(card => card.school == other), max_lines / 2, edit rng)
}

// Up to a sheet's worth of the school's cards whose years are wrong.
pub fn to_relearn(cards: [Card], school: Str, edit rng: Rng) -> List<Card> {
  wrong = cards.filter(card => card.school == school and card.wrong_year() is not none)
  stalest_first(wrong, edit rng).first_items(max_lines).list()
}

// The never appraised, and then the longest ago. Ties fall at random.
fn stalest_first(take cards: List<Card>, edit rng: Rng) -> List<Card> {
  rng.shuffle(edit cards)
  cards.sorted_by(card => card.estimate?.appraisal else 0)
}

// Shuffles the cards, and claims a year for each.
pub fn sheet_of(take cards: List<Card>, level: Level, this_year: Year, edit rng: Rng) -> Sheet {
  proved require cards.size <= max_lines

  rng.shuffle(edit cards)
  var lines = List<Line>()
  for card in cards {
    claimed = card.wrong_year()?.year else draw_claim(card.span, level, this_year, edit rng)
    lines.push(Line { card, claimed })
  }

  Sheet(lines)
}

// A true year or a false one, at even odds. The odds are settled before the side, so that they're
// the same for a card that only has room on one.
fn draw_claim(span: Span, level: Level, this_year: Year, edit rng: Rng) -> Year {
  latest = if span.from <= this_year { this_year } else { last_year }
  gap = 110 - 10 * level
  sides = [
    (max(span.from - 2 * gap, first_year), span.from - gap),
    (span.to + gap, min(span.to + 2 * gap, latest)),
  ].filter(((from, to)) => from <= to)

  false_years = if rng.below(2) == 0 { rng.choice(sides) } else { none }
  (from, to) = false_years else (span.from, min(span.to, latest))
  rng.between(from, to)
}
