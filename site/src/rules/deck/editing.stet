// Adding, changing and removing cards.
part of deck

pub fn Deck.add(edit self, entry: Entry) {
  claim if fails { self == old self } else { @cards[..@cards.size - 1] == old @cards }
  claim if succeeds { is_made_from(@cards[@cards.size - 1], entry) }

  var names = Names(@cards)
  id = @first_free_id()
  @cards.push(names.admit(entry, id))
  @next_id = id + 1
}

// Adds the items that can be added, and gives the problem with each of the others.
pub fn Deck.add_all(edit self, items: [card_list.Item]) -> List<Problem?> {
  claim @cards[..old @cards.size] == old @cards and @stage == old @stage
  claim result.size == items.size
  claim @cards.size == old @cards.size + result.count(problem => problem is none)
  claim every i, item in items {
    if item.content is :refused(problem) { result[i] == some(problem) }
  }

  var names = Names(@cards), added = List<Card>(), problems = List<Problem?>()
  first_id = @first_free_id()
  for item in items {
    invariant every i, card in added { card.id == first_id + i }

    added.push(names.admit(item.entry(), first_id + added.size)) catch problem {
      problems.push(problem)
      continue
    }

    problems.push(none)
  }

  @next_id = first_id + added.size
  @cards += added
  problems
}

// Whether this edit gives the card's own school, which is `school`, other capitals.
spec fn respells(cards: [Card], id: Int, entry: Entry, school: Str) -> Bool {
  cards.first_where(card => card.id == id)?.school == school
    and entry.is_in_school(school)
    and tidy(entry.school) != school
}

// A card's answers and year were about its old dates, so they're only kept if those are the same.
// If another tab has removed the card, it's added again.
pub fn Deck.revise(edit self, id: Int, entry: Entry) {
  claim if fails { self == old self }
  claim if succeeds { @cards.any(card => is_made_from(card, entry)) }

  // If the card stays in its school, all of that school is spelled as she has just typed it.
  spec edited = (old @cards).first_where(card => card.id == id)
  claim if succeeds and edited is some(card) and entry.is_in_school(card.school) {
    every i, was in old @cards {
      if was.school == card.school { @cards[i].school == tidy(entry.school) }
    }
  }

  claim every i, was in old @cards {
    now = @cards[i]
    if was.id == id {
      now.id == id
        and if now.span == was.span {
          now.answers == was.answers and now.estimate == was.estimate
        } else {
          now.answers.is_empty() and now.estimate is none
        }
    } else if respells(old @cards, id, entry, was.school) {
      now == Card { ..was, school: now.school }
    } else {
      now == was
    }
  }

  // A change ends the round that has the card or one that was respelled with it, and no other.
  claim if (old @cards).any(card => card.id == id) {
    is_touched = has_in_play(old @stage, id)
      or in_play(old @stage).any(card => respells(old @cards, id, entry, card.school))
    @stage == if @cards != old @cards and is_touched { :idle } else { old @stage }
  }

  at = @cards.find_where(card => card.id == id) else return @add(entry)
  was = copy @cards[at]
  var names = Names(@cards.filter(other => other.id != id), own_title: was.title)
  var card = names.admit(entry, id)
  if card.span == was.span {
    (card.answers, card.last_round, card.estimate) = (was.answers, was.last_round, was.estimate)
  }

  if entry.is_in_school(was.school) {
    card.school = tidy(entry.school)
    if card.school != was.school { @respell(Map.of_pairs([(was.school, card.school)])) }
  }

  if card == was { return }
  @drop_round_with(id)
  @cards[at] = card
}

// Respells the deck's cards, which ends a round that has one of them.
fn Deck.respell(edit self, spelled: Spellings) {
  claim self == Deck { ..old self, cards: @cards, stage: @stage } and @cards.size == old @cards.size
  claim @stage == if has_school_in_play(old @stage, spelled) { :idle } else { old @stage }
  claim every i, card in old @cards {
    @cards[i] == Card { ..card, school: spelled.get(card.school) else card.school }
  }

  if has_school_in_play(@stage, spelled) { @stage = :idle }
  @cards = @cards.map(card => card.respelled(spelled))
}

pub fn Deck.remove(edit self, id: Int) {
  claim @cards == (old @cards).filter(card => card.id != id)
  claim @stage == if has_in_play(old @stage, id) { :idle } else { old @stage }

  @drop_round_with(id)
  @cards.retain(card => card.id != id)
}

// What Undo needs to put a card back. Only an older deck can have two cards with one title, if they
// differed in a space, and each of those may come back beside the other.
pub type Removed { card: Card, shared_title: Text? }

// `cards` are the deck's before the card is removed.
pub fn Removed.new(card: Card, cards: [Card]) -> Removed {
  claim result.card == card

  title = key_of(card.title)
  is_shared = cards.any(other => other.id != card.id and key_of(other.title) == title)
  Removed { card, shared_title: if is_shared { card.title } else { none } }
}

// Puts a removed card back with its answers. It fails if another card has its title, unless it
// shared that title before.
pub fn Deck.restore(edit self, removed: Removed) {
  claim every other in old @cards { @cards.has(other) }
  claim if succeeds { @cards.any(other => other.title == removed.card.title) }
  claim if succeeds and not (old @cards).any(other => other.id == removed.card.id) {
    @cards.any(other => other == Card { ..removed.card, school: other.school })
  }

  card = removed.card
  if @cards.any(other => other.id == card.id and other.title == card.title) { return }

  var names = Names(@cards, own_title: removed.shared_title)
  checked = names.admit(Entry.of(card), card.id)
  id = if @cards.any(other => other.id == card.id) { @first_free_id() } else { card.id }
  @cards.push(Card { ..card, id, school: checked.school })
  @next_id = max(@next_id, id + 1)
  @cards.sort_by(other => other.id)
}

// A round holds copies of its cards, so it can't go on once one of them changes.
fn Deck.drop_round_with(edit self, id: Int) {
  claim self == Deck { ..old self, stage: @stage }
  claim @stage == if has_in_play(old @stage, id) { :idle } else { old @stage }
  claim if @stage is :studying(round) | :placing(round) {
    every anchor in round.anchors() { anchor.id != id }
  }

  if @stage.cards().any(card => card.id == id) { @stage = :idle }
}
