// The rounds that are about one school: a probe to see whether it has shifted, and a rebuild if it
// has. Both set its cards among anchors from outside it.
import random { Rng }
import ./card { Card, by_date }
import ./diagnosis
import ./marking
import ./round { Purpose, Round }

const most_anchors = 4

// After a drill in which a card was missed, asks its schoolmates. The card itself is left out,
// since she has just seen its date.
pub fn probe(cards: [Card], finished: Round, edit rng: Rng) -> Round? {
  claim if result is some(round) {
    every piece in round.row { cards.has(piece.card) }
  }

  if finished.purpose != :drill { return none }

  for mark in marking.mark_row(finished.row) {
    name = mark.piece.card.school
    school = diagnosis.school_named(cards, name)
    if mark.passed is none or name.is_empty() or school.shift is not none { continue }

    mates = witnesses(school, finished)
    outsiders = cards.filter(card => card.is_anchor() and card.school != name)
    if mates.size < 2 or outsiders.size < 2 { continue }

    return among(:probe(name), outsiders, mates.first_items(4), edit rng)
  }

  none
}

// The schoolmates that are worth asking, stalest first. Those that she hasn't tried yet are only
// brought in once two have slipped the same way.
fn witnesses(school: diagnosis.School, finished: Round) -> List<Card> {
  asked = finished.row.filter(piece => not piece.is_pinned).map(piece => piece.card.id)
  is_suspect = max(school.slipped(:early), school.slipped(:late)) >= 2
  mates = school.cards.filter(card => card.was_right() or (is_suspect and card.is_new()))
  mates.filter(card => not asked.has(card.id)).sorted_by(card => card.last_round)
}

// Whether the school has shifted, and she knows a date to rebuild it around.
pub fn can_rebuild(cards: [Card], name: Str) -> Bool {
  diagnosis.school_named(cards, name).shift is not none and cards.any(card => card.is_anchor())
}

pub fn rebuild(cards: [Card], name: Str, edit rng: Rng) -> Round {
  claim every piece in result.row { cards.has(piece.card) }

  // The school's own anchors may have drifted with it, so they're a last resort.
  anchors = cards.filter(card => card.is_anchor())
  outsiders = anchors.filter(card => card.school != name)
  loose = diagnosis.school_named(cards, name).cards.filter(card => not card.is_anchor())
  hand = loose.sorted_by(card => (card.miss() is none, card.is_new())).first_items(5).list()
  among(:rebuild(name), if outsiders.is_empty() { anchors } else { outsiders }, hand, edit rng)
}

// Pins the last anchor before the hand's cards and the first after them, since those are the first
// that a shifted school crosses, and then whichever others are nearest.
fn among(purpose: Purpose, anchors: [Card], take hand: List<Card>, edit rng: Rng) -> Round {
  claim every piece in result.row { anchors.has(piece.card) }

  earlier = anchors.filter(anchor => hand.all(card => anchor.span.is_before(card.span)))
  later = anchors.filter(anchor => hand.all(card => card.span.is_before(anchor.span)))
  before = earlier.max_by(anchor => anchor.span.to)?.id
  after = later.min_by(anchor => anchor.span.from)?.id
  ranked = anchors.sorted_by(anchor => {
    is_post = before == anchor.id or after == anchor.id
    (not is_post, hand.map(card => card.span.distance_to(anchor.span)).min() else 0)
  })

  rng.shuffle(edit hand)
  Round(purpose, ranked.first_items(most_anchors), hand)
}

// The anchor that's closest to a card, for her to hang its date on.
pub fn nearest_anchor(round: Round, card: Card) -> Card? {
  round.anchors().min_by(anchor => anchor.span.distance_to(card.span))
}
