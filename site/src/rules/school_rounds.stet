// The rounds that are about one school: a probe to see whether it has shifted, and a rebuild if it
// has. Both set its cards among anchors from outside it.
import random { Rng }
import ./card { Card, Margin, have_distinct_ids }
import ./counting { CountedMiss }
import ./held
import ./marking
import ./order
import ./round { Purpose, Round, is_playable, max_cards }
import ./second_reading
import ./shifts

part proofs/school_rounds

const most_anchors = 4
const most_probed = 4

// A rebuild keeps room for this many anchors, and asks at most this many of its school's cards.
const least_anchors = 2
const most_rebuilt = 5

// After a drill in which a card was missed, asks its schoolmates. The card itself is left out,
// since she has just seen its date.
pub fn probe(cards: [Card], finished: Round, margin: Margin, edit rng: Rng) -> Round? {
  claim if result is some(round) {
    finished.purpose == :drill and is_playable(round, cards, margin)
  }

  claim if order.is_in_order(marking.spans(finished.row)) { result is none }

  // It asks at least two cards of one school, none of which she has just placed, among at least two
  // anchors from outside it.
  claim if result is some(round) {
    round.purpose is :probe(name)
      and round.hand.size >= 2
      and round.row.size >= 2
      and (every card in round.hand { card.school == name and not was_asked(card, finished) })
      and every piece in round.row { piece.card.school != name }
  }

  if finished.purpose != :drill { return none }

  for mark in marking.mark_row(finished.row) {
    name = mark.piece.card.school
    school = shifts.school_named(cards, name)
    if mark.passed is none or name.is_empty() or school.shift is not none { continue }

    mates = witnesses(school, finished)
    outsiders = cards.filter(card => card.is_anchor(margin) and card.school != name)
    if mates.size < 2 or outsiders.size < 2 { continue }

    hand = mates.first_items(most_probed).list()
    prove every card in hand { cards.has(card) and card.school == name }
    prove if have_distinct_ids(cards) { are_apart(outsiders, hand) }
    return among(:probe(name), outsiders, [], hand, edit rng)
  }

  none
}

spec fn was_asked(card: Card, round: Round) -> Bool {
  round.row.any(piece => not piece.is_pinned and piece.card.id == card.id)
}

// The schoolmates that are worth asking, stalest first. Those that she hasn't tried yet are only
// brought in once two have slipped the same way.
fn witnesses(school: shifts.School, finished: Round) -> List<Card> {
  claim every card in result { school.cards.has(card) and not was_asked(card, finished) }
  claim if have_distinct_ids(school.cards) { have_distinct_ids(result) }

  asked = finished.row.filter(piece => not piece.is_pinned).map(piece => piece.card.id)
  is_suspect = max(school.missed(:early), school.missed(:late)) >= 2
  mates = school.cards.filter(card => card.was_right() or (is_suspect and card.is_new()))
  mates.filter(card => not asked.has(card.id)).sorted_by(card => card.last_round)
}

// A card for a rebuild to ask. If its miss is held, it comes with a card that tests it, and the two
// are dealt together or not at all.
data Question { card: Card, tester: Card? = none }

fn Question.cards(self) -> List<Card> {
  if @tester is some(tester) { [@card, tester] } else { [@card] }
}

// Whether the school has shifted, and she knows a date to rebuild it around.
pub fn can_rebuild(cards: [Card], name: Str, margin: Margin) -> Bool {
  claim if result {
    cards.any(card => card.school == name and not card.is_settled())
  }

  shifts.school_named(cards, name).shift is not none and cards.any(card => card.is_anchor(margin))
}

pub fn rebuild(cards: [Card], name: Str, margin: Margin, edit rng: Rng) -> Round {
  proved require cards.any(card => card.school == name and not card.is_settled())
  proved require cards.any(card => card.is_anchor(margin))
  claim result.purpose == :rebuild(name) and is_playable(result, cards, margin)

  // It asks no anchor, and a barred card or one from outside the school only to test a miss.
  claim every card in result.hand {
    not card.is_anchor(margin)
      and ((card.school == name and not card.is_settled())
        or result.hand.any(own => own.school == name and held.is_tested_by(own, card, cards)))
  }

  // A rebuild never asks one of its notice's misses where she can't go wrong.
  claim held.tests_each_miss(result, name, cards)

  claim is_well_pinned(result, name, cards, margin)

  round_of(cards, name, questions_for(cards, name, margin), margin, edit rng)
}

// Whether none of the school's own anchors is pinned while she has any other, and two are pinned if
// there are two to choose from.
spec fn is_well_pinned(round: Round, name: Str, cards: [Card], margin: Margin) -> Bool {
  outside = cards.count(card => card.is_anchor(margin) and card.school != name)
  choices = if outside > 0 { outside } else { cards.count(card => card.is_anchor(margin)) }
  (if outside > 0 {
    every piece in round.row { piece.card.school != name }
  }) and if have_distinct_ids(cards) { round.row.size >= min(2, choices) }
}

// Whether she has an anchor to rebuild a notice's second reading around.
pub fn can_rebuild_rival(cards: [Card], rival: Str, margin: Margin) -> Bool {
  cards.any(card => is_outside_anchor(card, rival, margin))
}

// Rebuilds the second reading of this school's notice. It asks the rival's cards that the misses
// went past, even those that are anchors, with the cards that missed them.
pub fn rebuild_rival(cards: [Card], name: Str, margin: Margin, edit rng: Rng) -> Round? {
  spec second = second_reading.rival_of(shifts.school_named(cards, name), cards)
  claim (result is not none)
    == (second is some(rival)
      and cards.any(card => card.is_anchor(margin) and card.school != rival))

  claim if result is some(round) {
    second is some(rival)
      and round.purpose == :rebuild(rival)
      and is_playable(round, cards, margin)
      and held.tests_each_miss(round, name, cards)
      and is_well_pinned(round, rival, cards, margin)
  }

  // Each card is asked along with one that it was confused with.
  claim if result is some(round) and second is some(rival) {
    every card in round.hand {
      round.hand.any(other => {
        is_confusion(card, other, name, rival, cards)
          or is_confusion(other, card, name, rival, cards)
      })
    }
  }

  rival = try second_reading.rival_of(shifts.school_named(cards, name), cards)
  if not can_rebuild_rival(cards, rival, margin) { return none }
  round_of(cards, rival, confusions(cards, name, rival), margin, edit rng)
}

// Asks each miss that the school's notice counts with each card of the rival that it went past.
fn confusions(cards: [Card], name: Str, rival: Str) -> List<Question> {
  claim every question in result {
    question.tester is some(tester)
      and cards.has(question.card)
      and cards.has(tester)
      and is_confusion(question.card, tester, name, rival, cards)
      and held.is_tested_by(question.card, tester, cards)
  }

  claim every missed in cards {
    every passed in cards {
      if is_confusion(missed, passed, name, rival, cards) { result.size > 0 }
    }
  }

  misses = shifts.held_misses(cards, name)
  prove every missed in cards {
    every passed in cards {
      if is_confusion(missed, passed, name, rival, cards) {
        misses.any(counted => counted.card == missed and counted.passed.has(passed))
      }
    }
  }

  var questions = List<Question>()
  for at, counted in misses {
    invariant questions.is_empty()
      != misses[..at].any(done => done.passed.any(other => other.school == rival))

    questions += tested_by_rival(counted, rival)
  }

  questions
}

fn tested_by_rival(counted: CountedMiss, rival: Str) -> List<Question> {
  claim result.is_empty() != counted.passed.any(other => other.school == rival)
  claim every question in result {
    question.card == counted.card
      and question.tester is some(tester)
      and counted.passed.has(tester)
      and tester.school == rival
  }

  counted.passed
    .filter(other => other.school == rival)
    .map(tester => Question { card: counted.card, tester })
}

// Whether this is a miss that the school's notice counts, and a card of the rival that it went
// past.
spec fn is_confusion(missed: Card, passed: Card, name: Str, rival: Str, cards: [Card]) -> Bool {
  missed.school == name
    and passed.school == rival
    and held.is_held(missed, cards)
    and missed.miss() is some(miss)
    and counting.went_outside(missed, miss.direction, passed)
}

fn is_outside_anchor(card: Card, name: Str, margin: Margin) -> Bool {
  card.is_anchor(margin) and card.school != name
}

// The school's cards that most need asking. The misses that its notice counts come first, each with
// a card that tests it.
fn questions_for(cards: [Card], name: Str, margin: Margin) -> List<Question> {
  claim if cards.any(card => card.school == name and not card.is_settled()) { result.size > 0 }
  claim every question in result { is_worth_asking(question, name, cards) }

  all_held = shifts.held_misses(cards, name)
  ids = Set.of(all_held.map(counted => counted.card.id))
  misses =
    all_held.sorted_by(counted => counted.card.span.middle()).first_items(most_rebuilt).list()
  others = shifts.school_named(cards, name).cards
    .filter(card => not card.is_settled() and not ids.has(card.id))
    .sorted_by(card => (card.miss() is none, card.is_new()))
  prove every counted in misses {
    every other in counted.passed {
      cards.has(other) and held.is_tested_by(counted.card, other, cards)
    }
  }

  prove every card in others {
    cards.has(card) and card.school == name and not card.is_settled() and not ids.has(card.id)
  }

  prove every card in others { not held.is_held(card, cards) }
  tested = misses.map(counted => Question {
    card: counted.card,
    tester: tester_for(counted, misses, margin),
  })

  tested + others.first_items(most_rebuilt - misses.size).map(card => Question { card })
}

// A card that the miss went past goes on testing it, whatever she edits during the round. One that
// serves several misses leaves more room, and so does an anchor. A barred card is the last resort,
// since it can't be pinned and would have to be asked.
fn tester_for(counted: CountedMiss, all: [CountedMiss], margin: Margin) -> Card {
  claim counted.passed.has(result)

  counted.passed.max_by(other => {
    serves = all.count(it => it.passed.has(other))
    distance = other.span.distance_to(counted.card.span)
    (not other.is_barred(margin), serves, other.is_anchor(margin), -distance, other.id)
  }) else panic("a miss that counts went past a card")
}

// Makes a rebuild of the questions that fit. Their anchors are pinned, unless they're the school's.
fn round_of(
  cards: [Card],
  name: Str,
  questions: [Question],
  margin: Margin,
  edit rng: Rng,
) -> Round {
  proved require can_be_dealt(questions, cards, name, margin)
  claim result.purpose == :rebuild(name) and is_playable(result, cards, margin)
  claim is_well_pinned(result, name, cards, margin)
  claim every card in result.hand { not is_outside_anchor(card, name, margin) }
  claim has_whole_questions(result, questions, name, margin)

  posts = anchors_to_pin(cards, name, margin)
  chosen = fitting(questions, name, min(least_anchors, posts.size), margin)
  needed = chosen.filter(card => is_outside_anchor(card, name, margin))
  hand = chosen.filter(card => not is_outside_anchor(card, name, margin))
  proof chosen_divide(chosen, needed, hand, posts, questions, cards, name, margin)
  round = among(:rebuild(name), posts, needed, hand, edit rng)
  proof dealt_whole(chosen, needed, questions, round, name, margin)
  round
}

// The anchors that a rebuild may pin. The school's own may have drifted with it, so they're a last
// resort.
fn anchors_to_pin(cards: [Card], name: Str, margin: Margin) -> List<Card> {
  claim may_be_pinned(result, cards, name, margin)

  outsiders = cards.filter(card => is_outside_anchor(card, name, margin))
  if outsiders.is_empty() { cards.filter(card => card.is_anchor(margin)) } else { outsiders }
}

// Takes each question in turn, whole or not at all, if that leaves room to pin `pins` anchors.
fn fitting(questions: [Question], name: Str, pins: Int, margin: Margin) -> List<Card> {
  proved require 0 <= pins <= least_anchors
  claim result.size <= max_cards
    and result.count(card => not is_outside_anchor(card, name, margin)) + pins <= max_cards
  claim result.all_distinct(card => card) and came_whole(result, questions)
  claim if questions.size > 0 { has_all_of(result, questions[0]) }

  var chosen = List<Card>()
  for at, question in questions {
    invariant came_whole(chosen, questions)
    invariant if at == 0 { chosen.is_empty() } else { has_all_of(chosen, questions[0]) }

    more = Set.of(copy chosen + question.cards()).keys()
    prove every card in more { chosen.has(card) or is_in(card, question) }
    prove every card in chosen { more.has(card) }
    prove has_all_of(more, question)
    asked = more.count(card => not is_outside_anchor(card, name, margin))
    if max(more.size, asked + pins) <= max_cards { chosen = more }
  }

  chosen
}

// Whether no id comes twice in these, or is in both.
spec fn are_apart(anchors: [Card], hand: [Card]) -> Bool {
  have_distinct_ids(anchors) and have_distinct_ids(hand) and every anchor in anchors {
    every card in hand { anchor.id != card.id }
  }
}

// Pins the `needed` anchors. While there's room it adds the last anchor before the hand's cards and
// the first after them, since those are the first that a shifted school crosses, and then whichever
// others are nearest.
fn among(
  purpose: Purpose,
  anchors: [Card],
  needed: [Card],
  take hand: List<Card>,
  edit rng: Rng,
) -> Round {
  proved require hand.size + needed.size <= max_cards and anchors.all(card => card.is_settled())
  proved require every card in needed { anchors.has(card) }
  claim result.purpose == purpose and is_permutation(result.hand, old hand)
  claim if needed.is_empty() and old hand.size <= 5 {
    result.row.size == min(anchors.size, most_anchors)
  }

  claim result.row.size >= min(
    min(anchors.size, if have_distinct_ids(anchors) { 2 } else { 1 }),
    max_cards - old hand.size,
  )
  claim every piece in result.row { anchors.has(piece.card) }
  claim every card in needed { result.row.any(piece => piece.card == card) }
  claim if are_apart(anchors, old hand) and have_distinct_ids(needed) {
    have_distinct_ids(result.cards())
  }

  earlier = anchors.filter(anchor => hand.all(card => anchor.span.is_before(card.span)))
  later = anchors.filter(anchor => hand.all(card => card.span.is_before(anchor.span)))
  before = earlier.max_by(anchor => anchor.span.to)?.id
  after = later.min_by(anchor => anchor.span.from)?.id
  ranked = anchors.sorted_by(anchor => {
    is_post = before == anchor.id or after == anchor.id
    (not is_post, hand.map(card => card.span.distance_to(anchor.span)).min() else 0)
  })

  room = max(0, min(most_anchors, max_cards - hand.size) - needed.size)
  spare = ranked.filter(anchor => not needed.has(anchor))
  prove if needed.is_empty() { spare == ranked }
  prove if have_distinct_ids(anchors) and anchors.size >= 2 and needed.size == 1 {
    spare.has(anchors[0]) or spare.has(anchors[1])
  }

  pinned = needed + spare.first_items(room)
  prove if have_distinct_ids(anchors) { have_distinct_ids(spare) }
  prove every card in spare { anchors.has(card) and not needed.has(card) }
  prove every card in pinned { anchors.has(card) }
  prove if have_distinct_ids(anchors) and have_distinct_ids(needed) {
    are_apart(needed, spare) and have_distinct_ids(pinned)
  }

  rng.shuffle(edit hand)
  prove if are_apart(anchors, old hand) and have_distinct_ids(needed) {
    are_apart(pinned, hand) and have_distinct_ids(pinned + hand)
  }

  Round(purpose, pinned, hand)
}
