// The rounds that are about one school: a probe to see whether it has shifted, and a rebuild if it
// has. Both set its cards among anchors from outside it.
import random { Rng }
import ./card { Card, have_distinct_ids }
import ./diagnosis { Slip }
import ./held
import ./marking
import ./order
import ./round { Purpose, Round, is_playable, max_cards }

const most_anchors = 4

// A rebuild keeps room for this many anchors, and asks at most this many of its school's cards.
const least_anchors = 2
const most_rebuilt = 5

// After a drill in which a card was missed, asks its schoolmates. The card itself is left out,
// since she has just seen its date.
pub fn probe(cards: [Card], finished: Round, edit rng: Rng) -> Round? {
  claim if result is some(round) { finished.purpose == :drill and is_playable(round, cards) }

  claim if order.is_in_order(marking.spans(finished.row)) { result is none }

  // It asks at least two cards of one school, none of which she has just placed, among at least two
  // anchors from outside it.
  claim if result is some(round) {
    round.purpose is :probe(name)
      and round.hand.size >= 2
      and round.row.size >= 2
      and (every card in round.hand { card.school == name and not was_asked(card, finished) })
      and every piece in round.row { piece.card.school != name }
  }

  if finished.purpose != :drill { return none }

  for mark in marking.mark_row(finished.row) {
    name = mark.piece.card.school
    school = diagnosis.school_named(cards, name)
    if mark.passed is none or name.is_empty() or school.shift is not none { continue }

    mates = witnesses(school, finished)
    outsiders = cards.filter(card => card.is_anchor() and card.school != name)
    if mates.size < 2 or outsiders.size < 2 { continue }

    hand = mates.first_items(4).list()
    prove every card in hand { cards.has(card) and card.school == name }
    prove if have_distinct_ids(cards) { are_apart(outsiders, hand) }
    return among(:probe(name), outsiders, [], hand, edit rng)
  }

  none
}

spec fn was_asked(card: Card, round: Round) -> Bool {
  round.row.any(piece => not piece.is_pinned and piece.card.id == card.id)
}

// The schoolmates that are worth asking, stalest first. Those that she hasn't tried yet are only
// brought in once two have slipped the same way.
fn witnesses(school: diagnosis.School, finished: Round) -> List<Card> {
  claim every card in result { school.cards.has(card) and not was_asked(card, finished) }
  claim if have_distinct_ids(school.cards) { have_distinct_ids(result) }

  asked = finished.row.filter(piece => not piece.is_pinned).map(piece => piece.card.id)
  is_suspect = max(school.slipped(:early), school.slipped(:late)) >= 2
  mates = school.cards.filter(card => card.was_right() or (is_suspect and card.is_new()))
  mates.filter(card => not asked.has(card.id)).sorted_by(card => card.last_round)
}

// Whether the school has shifted, and she knows a date to rebuild it around.
pub fn can_rebuild(cards: [Card], name: Str) -> Bool {
  claim if result {
    cards.any(card => card.school == name and not card.is_anchor())
  }

  diagnosis.school_named(cards, name).shift is not none and cards.any(card => card.is_anchor())
}

pub fn rebuild(cards: [Card], name: Str, edit rng: Rng) -> Round {
  proved require cards.any(card => card.school == name and not card.is_anchor())
  proved require cards.any(card => card.is_anchor())
  claim result.purpose == :rebuild(name) and is_playable(result, cards)

  // It asks no anchor, and a card from outside the school only to test one of the misses.
  claim every card in result.hand {
    not card.is_anchor()
      and (card.school == name
        or result.hand.any(own => own.school == name and held.is_tested_by(own, card, cards)))
  }

  // A rebuild never asks one of its notice's misses where she can't go wrong.
  claim every card in result.hand {
    if card.school == name and held.is_held(card, cards) {
      result.cards().any(other => held.is_tested_by(card, other, cards))
    }
  }

  // It's never rebuilt around its own anchors while she has any other.
  claim if cards.any(card => card.is_anchor() and card.school != name) {
    every piece in result.row { piece.card.school != name }
  }

  claim result.row.size >= min(2, cards.count(card => card.is_anchor() and card.school != name))

  // The school's own anchors may have drifted with it, so they're a last resort.
  outsiders = cards.filter(card => is_outside_anchor(card, name))
  posts = if outsiders.is_empty() { cards.filter(card => card.is_anchor()) } else { outsiders }
  round_of(name, groups_to_rebuild(cards, name), posts, edit rng)
}

// Whether she has an anchor to rebuild a notice's second reading around.
pub fn can_rebuild_rival(cards: [Card], rival: Str) -> Bool {
  cards.any(card => is_outside_anchor(card, rival))
}

// Rebuilds the second reading of this school's notice. It asks the rival's cards that the misses
// went past, even those that are anchors, with the cards that missed them.
pub fn rebuild_rival(cards: [Card], name: Str, edit rng: Rng) -> Round? {
  spec second = diagnosis.school_named(cards, name).rival(cards)
  claim (result is not none)
    == (second is some(rival) and cards.any(card => card.is_anchor() and card.school != rival))

  claim if result is some(round) {
    second is some(rival)
      and round.purpose == :rebuild(rival)
      and is_playable(round, cards)
      and (every piece in round.row { piece.card.school != rival })
      and round.row.size >= min(2, cards.count(card => card.is_anchor() and card.school != rival))
  }

  // Each card is asked along with one that it was confused with.
  claim if result is some(round) and second is some(rival) {
    every card in round.hand {
      round.hand.any(other => {
        is_confusion(card, other, name, rival, cards)
          or is_confusion(other, card, name, rival, cards)
      })
    }
  }

  rival = try diagnosis.school_named(cards, name).rival(cards)
  if not can_rebuild_rival(cards, rival) { return none }

  pairs = diagnosis.counted_slips(cards, name).flat_map(slip => {
    slip.passed.filter(other => other.school == rival).map(other => [copy slip.card, other].list())
  })

  round_of(rival, pairs, cards.filter(card => is_outside_anchor(card, rival)), edit rng)
}

// Whether this is a miss that the school's notice counts, and a card of the rival that it went
// past.
spec fn is_confusion(missed: Card, passed: Card, name: Str, rival: Str, cards: [Card]) -> Bool {
  missed.school == name
    and passed.school == rival
    and held.is_held(missed, cards)
    and missed.miss() is some(miss)
    and diagnosis.went_outside(missed, miss.direction, passed)
}

fn is_outside_anchor(card: Card, name: Str) -> Bool { card.is_anchor() and card.school != name }

// The school's cards that most need asking. The misses that its notice counts come first, each with
// a card that tests it.
fn groups_to_rebuild(cards: [Card], name: Str) -> List<List<Card>> {
  counted = diagnosis.counted_slips(cards, name)
  ids = Set.of(counted.map(slip => slip.card.id))
  slips = counted.sorted_by(slip => slip.card.span.middle()).first_items(most_rebuilt).list()
  others = diagnosis.school_named(cards, name).cards
    .filter(card => not card.is_anchor() and not ids.has(card.id))
    .sorted_by(card => (card.miss() is none, card.is_new()))
  slips.map(slip => [slip.card, tester(slip, slips)].list())
    + others.first_items(most_rebuilt - slips.size).map(card => [card].list())
}

// A card that the miss went past goes on testing it, whatever she edits during the round. One that
// serves several misses leaves more room, and so does an anchor.
fn tester(slip: Slip, all: [Slip]) -> Card {
  slip.passed.max_by(other => {
    serves = all.count(it => it.passed.has(other))
    (serves, other.is_anchor(), -other.span.distance_to(slip.card.span), other.id)
  }) else panic("a miss that counts went past a card")
}

// Makes a rebuild of the groups that fit. Their anchors are pinned, unless they're the school's.
fn round_of(name: Str, groups: [List<Card>], posts: [Card], edit rng: Rng) -> Round {
  chosen = fitting(groups, name, min(least_anchors, posts.size))
  needed = chosen.filter(card => is_outside_anchor(card, name))
  hand = chosen.filter(card => not is_outside_anchor(card, name))
  among(:rebuild(name), posts, needed, hand, edit rng)
}

// Takes each group in turn, whole or not at all, if that leaves room to pin `pins` anchors.
fn fitting(groups: [List<Card>], name: Str, pins: Int) -> List<Card> {
  var chosen = List<Card>()
  for group in groups {
    more = Set.of(copy chosen + group).keys()
    asked = more.count(card => not is_outside_anchor(card, name))
    if max(more.size, asked + pins) <= max_cards { chosen = more }
  }

  chosen
}

// Whether no id comes twice in these, or is in both.
spec fn are_apart(anchors: [Card], hand: [Card]) -> Bool {
  have_distinct_ids(anchors) and have_distinct_ids(hand) and every anchor in anchors {
    every card in hand { anchor.id != card.id }
  }
}

// Pins the `needed` anchors. While there's room it adds the last anchor before the hand's cards and
// the first after them, since those are the first that a shifted school crosses, and then whichever
// others are nearest.
fn among(
  purpose: Purpose,
  anchors: [Card],
  needed: [Card],
  take hand: List<Card>,
  edit rng: Rng,
) -> Round {
  proved require hand.size + needed.size <= max_cards and anchors.all(card => card.is_anchor())
  proved require every card in needed { anchors.has(card) }
  claim result.purpose == purpose and is_permutation(result.hand, old hand)
  claim result.row.size >= min(anchors.size, min(most_anchors, max_cards - old hand.size))
  claim every piece in result.row { anchors.has(piece.card) }
  claim every card in needed { result.row.any(piece => piece.card == card) }
  claim if are_apart(anchors, old hand) and have_distinct_ids(needed) {
    have_distinct_ids(result.cards())
  }

  earlier = anchors.filter(anchor => hand.all(card => anchor.span.is_before(card.span)))
  later = anchors.filter(anchor => hand.all(card => card.span.is_before(anchor.span)))
  before = earlier.max_by(anchor => anchor.span.to)?.id
  after = later.min_by(anchor => anchor.span.from)?.id
  ranked = anchors.sorted_by(anchor => {
    is_post = before == anchor.id or after == anchor.id
    (not is_post, hand.map(card => card.span.distance_to(anchor.span)).min() else 0)
  })

  room = max(0, min(most_anchors, max_cards - hand.size) - needed.size)
  spare = ranked.filter(anchor => not needed.has(anchor))
  rng.shuffle(edit hand)
  Round(purpose, needed + spare.first_items(room), hand)
}

// The anchor that's closest to a card, for her to hang its date on.
pub fn nearest_anchor(round: Round, card: Card) -> Card? {
  round.anchors().min_by(anchor => anchor.span.distance_to(card.span))
}
