// Choosing the cards to appraise, and the year to claim for each.
import random { Rng }
import ./card { Card, Margin, have_distinct_ids }
import ./level { Level }
import ./sheet { Line, Sheet, max_lines }
import ./span { Span, Year, first_year, last_year }

// This many wrong years go on a sheet ahead of their turn.
const wrong_years_first = 2

fn has_wrong_year(card: Card, margin: Margin) -> Bool { card.wrong_year(margin) is not none }

// Whether these are cards that she has tried, with none twice and two wrong years if she has two.
pub spec fn is_well_chosen(chosen: [Card], cards: [Card], most: Int, margin: Margin) -> Bool {
  chosen.size <= most
    and (every card in chosen { cards.has(card) and not card.is_new() })
    and (if have_distinct_ids(cards) { have_distinct_ids(chosen) })
    and chosen.count(card => has_wrong_year(card, margin))
      >= min(2, cards.count(card => not card.is_new() and has_wrong_year(card, margin)))
    and every left_out in cards {
      left_out.is_new() or chosen.has(left_out) or can_wait(left_out, chosen, most, margin)
    }
}

// A card is only left off a full sheet, for those that have waited as long or have wrong years.
spec fn can_wait(left_out: Card, chosen: [Card], most: Int, margin: Margin) -> Bool {
  chosen.size == most and every card in chosen {
    card.last_appraised() <= left_out.last_appraised()
      or (has_wrong_year(card, margin) and not has_wrong_year(left_out, margin))
  }
}

// Up to `most` of the cards that she has tried: two whose years are wrong, and then any others.
pub fn choose(cards: [Card], most: Size, margin: Margin, edit rng: Rng) -> List<Card> {
  require most >= wrong_years_first
  claim is_well_chosen(result, cards, most, margin)

  tried = cards.filter(card => not card.is_new())
  prove if have_distinct_ids(cards) { have_distinct_ids(tried) }
  wrong = stalest(tried.filter(card => has_wrong_year(card, margin)), wrong_years_first, edit rng)
  others = stalest(tried.filter(card => not wrong.has(card)), most - wrong.size, edit rng)
  prove if have_distinct_ids(cards) { have_distinct_ids(wrong) and have_distinct_ids(others) }
  prove every card in wrong {
    cards.has(card) and not card.is_new() and has_wrong_year(card, margin)
  }

  prove every card in others {
    cards.has(card) and not card.is_new() and not wrong.has(card)
  }

  spec chosen = wrong + others
  prove if have_distinct_ids(cards) { have_distinct_ids(chosen) }
  prove wrong.size
    == min(2, cards.count(card => not card.is_new() and has_wrong_year(card, margin)))
  prove every left_out in cards {
    left_out.is_new() or chosen.has(left_out) or can_wait(left_out, chosen, most, margin)
  }

  wrong + others
}

// Half a sheet from each of two schools.
pub fn choose_from_both(
  cards: [Card],
  one: Str,
  other: Str,
  margin: Margin,
  edit rng: Rng,
) -> List<Card> {
  proved require one != other
  claim result.size <= max_lines
  claim every card in result {
    cards.has(card) and not card.is_new() and (card.school == one or card.school == other)
  }

  claim result.count(card => card.school == one) <= 3
    and result.count(card => card.school == other) <= 3

  first = choose(cards.filter(card => card.school == one), max_lines / 2, margin, edit rng)
  first + choose(cards.filter(card => card.school == other), max_lines / 2, margin, edit rng)
}

// Up to a sheet's worth of the school's cards whose years are wrong.
pub fn to_relearn(cards: [Card], school: Str, margin: Margin, edit rng: Rng) -> List<Card> {
  claim result.size
    == min(6, cards.count(card => card.school == school and card.wrong_year(margin) is not none))
  claim every card in result {
    cards.has(card) and card.school == school and card.wrong_year(margin) is not none
  }

  wrong = cards.filter(card => card.school == school and has_wrong_year(card, margin))
  stalest(wrong, max_lines, edit rng)
}

// Up to `most` of these: the never appraised, and then the longest ago. Ties fall at random.
fn stalest(cards: [Card], most: Size, edit rng: Rng) -> List<Card> {
  claim result.size == min(most, cards.size) and every card in result { cards.has(card) }
  claim if have_distinct_ids(cards) { have_distinct_ids(result) }
  claim every left_out in cards {
    result.has(left_out)
      or (result.size == most
        and every card in result { card.last_appraised() <= left_out.last_appraised() })
  }

  var waiting = cards.list()
  rng.shuffle(edit waiting)
  waiting.sort_by(card => card.last_appraised())
  prove is_permutation(waiting, cards)
  waiting.first_items(most).list()
}

// Whether a drawn claim keeps a past card in the past, and is true or else from D to twice D years
// out and beyond the margin.
spec fn is_well_drawn(
  claimed: Int,
  span: Span,
  level: Level,
  this_year: Year,
  margin: Margin,
) -> Bool {
  d = 100 - 10 * (level - 1)
  (span.from <= claimed <= span.to
      or (d <= span.from - claimed <= 2 * d and span.from - claimed > margin.years)
      or (d <= claimed - span.to <= 2 * d and claimed - span.to > margin.years))
    and if span.from <= this_year { claimed <= this_year }
}

// Whether the claim is her own wrong year, or else is well drawn.
spec fn is_well_claimed(
  card: Card,
  claimed: Int,
  level: Level,
  this_year: Year,
  margin: Margin,
) -> Bool {
  match card.wrong_year(margin) {
    some(wrong) => claimed == wrong.year
    none => is_well_drawn(claimed, card.span, level, this_year, margin)
  }
}

// Whether nothing is answered yet, and each card is well claimed.
pub spec fn is_well_dealt(sheet: Sheet, level: Level, this_year: Year, margin: Margin) -> Bool {
  every line in sheet.lines {
    line.reply == :typed("") and is_well_claimed(line.card, line.claimed, level, this_year, margin)
  }
}

// Shuffles the cards, and claims a year for each.
pub fn sheet_of(
  take cards: List<Card>,
  level: Level,
  this_year: Year,
  margin: Margin,
  edit rng: Rng,
) -> Sheet {
  proved require cards.size <= max_lines
  claim is_permutation(result.cards(), old cards)
    and is_well_dealt(result, level, this_year, margin)

  rng.shuffle(edit cards)
  var lines = List<Line>()
  for at, card in cards {
    invariant lines.size == at and every i, line in lines {
      line.card == cards[i]
        and line.reply == :typed("")
        and is_well_claimed(line.card, line.claimed, level, this_year, margin)
    }

    lines.push(Line { card, claimed: claim_for(card, level, this_year, margin, edit rng) })
  }

  Sheet(lines)
}

// Whether only the claims that are unfair at this margin have been replaced, and she has lost
// nothing but her acceptance of those.
pub spec fn is_refitted(
  before: Sheet,
  after: Sheet,
  level: Level,
  this_year: Year,
  margin: Margin,
) -> Bool {
  after.lines.size == before.lines.size and every i, was in before.lines {
    now = after.lines[i]
    if was.is_fair(margin) {
      now == was
    } else {
      now.card == was.card
        and is_well_claimed(now.card, now.claimed, level, this_year, margin)
        and now.reply == if was.reply == :accepted { :typed("") } else { was.reply }
    }
  }
}

// An unfinished sheet, with new claims for those that a change of margin has made unfair.
pub fn refit(open: Sheet, level: Level, this_year: Year, margin: Margin, edit rng: Rng) -> Sheet {
  claim result.is_fair(margin) and is_refitted(open, result, level, this_year, margin)

  var lines = copy open.lines
  for edit line in lines {
    if line.is_fair(margin) { continue }

    line.claimed = claim_for(line.card, level, this_year, margin, edit rng)
    if line.reply == :accepted { line.reply = :typed("") }
  }

  Sheet(lines)
}

fn claim_for(card: Card, level: Level, this_year: Year, margin: Margin, edit rng: Rng) -> Year {
  claim is_well_claimed(card, result, level, this_year, margin)

  card.wrong_year(margin)?.year else draw_claim(card.span, level, this_year, margin, edit rng)
}

// A true year or a false one, at even odds. The odds are settled before the side, so that they're
// the same for a card that only has room on one.
fn draw_claim(span: Span, level: Level, this_year: Year, margin: Margin, edit rng: Rng) -> Year {
  claim is_well_drawn(result, span, level, this_year, margin)

  latest = if span.from <= this_year { this_year } else { last_year }
  gap = 110 - 10 * level
  nearest = max(gap, margin.years + 1)
  sides = [
    (max(span.from - 2 * gap, first_year), span.from - nearest),
    (span.to + nearest, min(span.to + 2 * gap, latest)),
  ].filter(((from, to)) => from <= to)

  false_years = if rng.below(2) == 0 { rng.choice(sides) } else { none }
  (from, to) = false_years else (span.from, min(span.to, latest))
  rng.between(from, to)
}
