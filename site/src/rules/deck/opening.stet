// Opening a saved deck, and mending what an older version of the page left in it.
part of deck

// Reads a saved deck. It then has all that the claims on Deck's methods start from.
pub fn Deck.from_saved(text: Str) -> Deck? {
  claim (result is none) == (json.try_decode<Deck>(text) is none)
  claim if result is some(deck) { is_sound(deck) }

  // She keeps every card, answer and year, and a deck that needed no mending is left as it was.
  claim if result is some(deck) and json.try_decode<Deck>(text) is some(saved) {
    differ_only_in_ids_and_schools(saved.cards, deck.cards)
      and are_joined(saved.cards, deck.cards)
      and if is_sound(saved) and are_joined(saved.cards, saved.cards) { deck == saved }
  }

  found = try json.try_decode<Deck>(text)
  spelled = spellings(found.cards)
  joined = found.cards.map(card => card.respelled(spelled))
  prove are_joined(found.cards, joined)
  prove if are_joined(found.cards, found.cards) { joined == found.cards }
  stage = if joined == found.cards { copy found.stage } else { found.stage.respelled(spelled) }
  cards = with_own_ids(joined, found.first_free_id())
  is_stale = stage.is_under_way() and not stage.cards().all(card => cards.has(card))
  prove if stage is :studying(round) | :placing(round) {
    round.anchors().all(anchor => anchor.is_anchor(found.margin))
      and if not is_stale { round.anchors().all(anchor => cards.has(anchor)) }
  }

  if cards == joined and not is_stale { return Deck { ..found, cards, stage } }

  Deck { ..found, cards, stage: :idle, next_id: found.first_free_id() + cards.size }
}

// Whether the schools whose names have one key are now one school, by one of its own spellings.
spec fn are_joined(before: [Card], after: [Card]) -> Bool {
  after.size == before.size and every i, card in before {
    (any mate in before {
      key_of(mate.school) == key_of(card.school) and after[i].school == tidy(mate.school)
    })
      and every j, other in before {
        if key_of(other.school) == key_of(card.school) { after[j].school == after[i].school }
      }
  }
}

spec fn differ_only_in_ids_and_schools(before: [Card], after: [Card]) -> Bool {
  after.size == before.size and every i, card in before {
    after[i] == Card { ..card, id: after[i].id, school: after[i].school }
  }
}

spec fn differ_only_in_ids(before: [Card], after: [Card]) -> Bool {
  after.size == before.size
    and every i, card in before { after[i] == Card { ..card, id: after[i].id } }
}

// Gives a new id to each card that has an earlier card's.
fn with_own_ids(cards: [Card], free_id: Int) -> List<Card> {
  proved require every card in cards { card.id < free_id }
  claim have_distinct_ids(result) and differ_only_in_ids(cards, result)
  claim if have_distinct_ids(cards) { result == cards }

  var seen = Set<Int>(), renumbered = List<Card>()
  for at, card in cards {
    invariant every done in renumbered { seen.has(done.id) or free_id <= done.id < free_id + at }
    invariant every id in seen { cards[..at].any(done => done.id == id) }
    invariant if have_distinct_ids(cards) { renumbered == cards[..at] }

    id = if seen.add(card.id) { card.id } else { free_id + at }
    renumbered.push(Card { ..card, id })
  }

  renumbered
}

spec fn is_sound(deck: Deck) -> Bool {
  have_distinct_ids(deck.cards) and has_current_cards(deck.stage, deck.cards)
}
