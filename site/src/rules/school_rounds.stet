// The rounds that are about one school: a probe to see whether it has shifted, and a rebuild if it
// has. Both set its cards among anchors from outside it.
import random { Rng }
import ./card { Card, have_distinct_ids }
import ./diagnosis
import ./held
import ./marking
import ./order
import ./round { Purpose, Round, is_playable }

const most_anchors = 4

// After a drill in which a card was missed, asks its schoolmates. The card itself is left out,
// since she has just seen its date.
pub fn probe(cards: [Card], finished: Round, edit rng: Rng) -> Round? {
  claim if result is some(round) { finished.purpose == :drill and is_playable(round, cards) }

  claim if order.is_in_order(marking.spans(finished.row)) { result is none }

  // It asks at least two cards of one school, none of which she has just placed, among at least two
  // anchors from outside it.
  claim if result is some(round) {
    round.purpose is :probe(name)
      and round.hand.size >= 2
      and round.row.size >= 2
      and (every card in round.hand { card.school == name and not was_asked(card, finished) })
      and every piece in round.row { piece.card.school != name }
  }

  if finished.purpose != :drill { return none }

  for mark in marking.mark_row(finished.row) {
    name = mark.piece.card.school
    school = diagnosis.school_named(cards, name)
    if mark.passed is none or name.is_empty() or school.shift is not none { continue }

    mates = witnesses(school, finished)
    outsiders = cards.filter(card => card.is_anchor() and card.school != name)
    if mates.size < 2 or outsiders.size < 2 { continue }

    hand = mates.first_items(4).list()
    prove every card in hand { cards.has(card) and card.school == name }
    prove if have_distinct_ids(cards) { are_apart(outsiders, hand) }
    return among(:probe(name), outsiders, hand, edit rng)
  }

  none
}

spec fn was_asked(card: Card, round: Round) -> Bool {
  round.row.any(piece => not piece.is_pinned and piece.card.id == card.id)
}

// The schoolmates that are worth asking, stalest first. Those that she hasn't tried yet are only
// brought in once two have slipped the same way.
fn witnesses(school: diagnosis.School, finished: Round) -> List<Card> {
  claim every card in result { school.cards.has(card) and not was_asked(card, finished) }
  claim if have_distinct_ids(school.cards) { have_distinct_ids(result) }

  asked = finished.row.filter(piece => not piece.is_pinned).map(piece => piece.card.id)
  is_suspect = max(school.slipped(:early), school.slipped(:late)) >= 2
  mates = school.cards.filter(card => card.was_right() or (is_suspect and card.is_new()))
  mates.filter(card => not asked.has(card.id)).sorted_by(card => card.last_round)
}

// Whether the school has shifted, and she knows a date to rebuild it around.
pub fn can_rebuild(cards: [Card], name: Str) -> Bool {
  claim if result {
    cards.any(card => card.school == name and not card.is_anchor())
  }

  diagnosis.school_named(cards, name).shift is not none and cards.any(card => card.is_anchor())
}

pub fn rebuild(cards: [Card], name: Str, edit rng: Rng) -> Round {
  proved require cards.any(card => card.school == name and not card.is_anchor())
  proved require cards.any(card => card.is_anchor())
  claim result.purpose == :rebuild(name) and is_playable(result, cards)
  claim every card in result.hand { card.school == name and not card.is_anchor() }

  // A rebuild never asks one of its notice's misses where she can't go wrong.
  claim every card in result.hand {
    if card.school == name and held.is_held(card, cards) {
      result.cards().any(other => held.is_tested_by(card, other, cards))
    }
  }

  // It's never rebuilt around its own anchors while she has any other.
  claim if cards.any(card => card.is_anchor() and card.school != name) {
    every piece in result.row { piece.card.school != name }
  }

  // The school's own anchors may have drifted with it, so they're a last resort.
  anchors = cards.filter(card => card.is_anchor())
  outsiders = anchors.filter(card => card.school != name)
  loose = diagnosis.school_named(cards, name).cards.filter(card => not card.is_anchor())
  prove if have_distinct_ids(cards) { have_distinct_ids(loose) and have_distinct_ids(anchors) }
  hand = loose.sorted_by(card => (card.miss() is none, card.is_new())).first_items(5).list()
  posts = if outsiders.is_empty() { anchors } else { outsiders }
  prove every card in hand { cards.has(card) and not card.is_anchor() }
  prove every card in posts { cards.has(card) and card.is_anchor() }
  prove if have_distinct_ids(cards) { are_apart(posts, hand) }
  among(:rebuild(name), posts, hand, edit rng)
}

// Whether no id comes twice in these, or is in both.
spec fn are_apart(anchors: [Card], hand: [Card]) -> Bool {
  have_distinct_ids(anchors) and have_distinct_ids(hand) and every anchor in anchors {
    every card in hand { anchor.id != card.id }
  }
}

// Pins the last anchor before the hand's cards and the first after them, since those are the first
// that a shifted school crosses, and then whichever others are nearest.
fn among(purpose: Purpose, anchors: [Card], take hand: List<Card>, edit rng: Rng) -> Round {
  proved require hand.size <= 5 and anchors.all(card => card.is_anchor())
  claim result.purpose == purpose and is_permutation(result.hand, old hand)
  claim result.row.size == min(anchors.size, most_anchors)
  claim every piece in result.row { anchors.has(piece.card) }
  claim if are_apart(anchors, old hand) { have_distinct_ids(result.cards()) }

  earlier = anchors.filter(anchor => hand.all(card => anchor.span.is_before(card.span)))
  later = anchors.filter(anchor => hand.all(card => card.span.is_before(anchor.span)))
  before = earlier.max_by(anchor => anchor.span.to)?.id
  after = later.min_by(anchor => anchor.span.from)?.id
  ranked = anchors.sorted_by(anchor => {
    is_post = before == anchor.id or after == anchor.id
    (not is_post, hand.map(card => card.span.distance_to(anchor.span)).min() else 0)
  })

  rng.shuffle(edit hand)
  Round(purpose, ranked.first_items(most_anchors), hand)
}

// The anchor that's closest to a card, for her to hang its date on.
pub fn nearest_anchor(round: Round, card: Card) -> Card? {
  round.anchors().min_by(anchor => anchor.span.distance_to(card.span))
}
