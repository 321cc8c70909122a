// Opening a saved deck, and mending what an older version of the page left in it.
part of deck

// Reads a saved deck. It then has all that the claims on Deck's methods start from.
pub fn Deck.from_saved(text: Str) -> Deck? {
  claim (result is none) == (json.try_decode<Deck>(text) is none)
  claim if result is some(deck) { is_sound(deck) }

  // She keeps every card, answer and year, and a deck that needed no mending is left as it was.
  claim if result is some(deck) and json.try_decode<Deck>(text) is some(saved) {
    differ_only_in_ids_and_schools(saved.cards, deck.cards)
      and are_joined(saved.cards, deck.cards)
      and if is_sound(saved) and are_joined(saved.cards, saved.cards) { deck == saved }
  }

  saved = try json.try_decode<Deck>(text)
  (joined, stage) = with_schools_joined(saved.cards, saved.stage)
  cards = with_own_ids(joined, saved.first_free_id())

  // A round knows its cards by their ids, so even a checked one is dropped if any had to change.
  if cards != joined or stage.is_stale(cards) {
    return Deck { ..saved, cards, stage: :idle, next_id: saved.first_free_id() + cards.size }
  }

  Deck { ..saved, cards, stage }
}

// Gives each school one spelling, in the deck and in the stage's copies of its cards.
fn with_schools_joined(cards: [Card], stage: Stage) -> (List<Card>, Stage) {
  claim are_joined(cards, result.0) and differ_only_in_ids_and_schools(cards, result.0)
  claim if are_joined(cards, cards) { result.0 == cards and result.1 == stage }
  claim if result.1 is :studying(_) | :placing(_) { result.1 == stage }

  spelled = spellings(cards)
  joined = cards.map(card => card.respelled(spelled))
  (joined, if joined == cards { stage } else { stage.respelled(spelled) })
}

// Whether the schools whose names have one key are now one school, by one of its own spellings.
spec fn are_joined(before: [Card], after: [Card]) -> Bool {
  after.size == before.size and every i, card in before {
    (any mate in before {
      key_of(mate.school) == key_of(card.school) and after[i].school == tidy(mate.school)
    })
      and every j, other in before {
        if key_of(other.school) == key_of(card.school) { after[j].school == after[i].school }
      }
  }
}

spec fn differ_only_in_ids_and_schools(before: [Card], after: [Card]) -> Bool {
  after.size == before.size and every i, card in before {
    after[i] == Card { ..card, id: after[i].id, school: after[i].school }
  }
}

spec fn differ_only_in_ids(before: [Card], after: [Card]) -> Bool {
  after.size == before.size
    and every i, card in before { after[i] == Card { ..card, id: after[i].id } }
}

// Gives a new id to each card that has an earlier card's.
fn with_own_ids(cards: [Card], free_id: Int) -> List<Card> {
  proved require every card in cards { card.id < free_id }
  claim have_distinct_ids(result) and differ_only_in_ids(cards, result)
  claim if have_distinct_ids(cards) { result == cards }

  var seen = Set<Int>(), renumbered = List<Card>()
  for at, card in cards {
    invariant every done in renumbered { seen.has(done.id) or free_id <= done.id < free_id + at }
    invariant every id in seen { cards[..at].any(done => done.id == id) }
    invariant if have_distinct_ids(cards) { renumbered == cards[..at] }

    id = if seen.add(card.id) { card.id } else { free_id + at }
    renumbered.push(Card { ..card, id })
  }

  renumbered
}

spec fn is_sound(deck: Deck) -> Bool {
  have_distinct_ids(deck.cards) and has_current_cards(deck.stage, deck.cards)
}
