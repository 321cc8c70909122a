// A round in play: a row that starts with anchors, and a hand of cards to drop among them.
import json { Json }
import ./card { Card, Margin, Spellings, by_date, have_distinct_ids }

pub const max_cards = 9

pub type Purpose =
  | drill
  // Deals a missed card's schoolmates, to see whether they've slipped with it.
  | probe(school: Text)
  | rebuild(school: Text)

pub Purpose is Json

// A card in the row. A pinned one is there as an anchor, and she can't move it.
pub data Piece { card: Card, is_pinned: Bool }
pub Piece is Json

pub type Round {
  pub readonly purpose: Purpose,
  pub readonly row: List<Piece>,
  pub readonly hand: List<Card>,
}
  claim @row.size + @hand.size <= max_cards
  // Whether its years let a card be pinned depends on the margin, so the deck claims that.
  claim every piece in @row {
    if piece.is_pinned { piece.card.is_settled() }
  }
  claim every method { @purpose == old @purpose }

pub Round is Json

pub fn Round.new(purpose: Purpose, anchors: [Card], hand: [Card]) -> Round {
  proved require anchors.size + hand.size <= max_cards
  proved require anchors.all(card => card.is_settled())
  claim is_permutation(result.cards(), anchors + hand)
  claim result.hand == hand and result.purpose == purpose
  claim every piece in result.row { piece.is_pinned and anchors.has(piece.card) }
  claim every anchor in anchors { result.row.any(piece => piece.card == anchor) }
  claim every j in 0..result.row.size {
    every i in 0..j { result.row[i].card.span.from <= result.row[j].card.span.to }
  }

  Round { purpose, row: by_date(anchors).map(card => Piece { card, is_pinned: true }), hand }
}

// Whether a round that has just been dealt has a card to ask and another to compare it with, all of
// them from the deck, none twice, and only anchors pinned.
pub spec fn is_playable(round: Round, deck: [Card], margin: Margin) -> Bool {
  round.hand.size >= 1
    and round.row.size + round.hand.size >= 2
    and (every piece in round.row { deck.has(piece.card) and piece.card.is_anchor(margin) })
    and (every card in round.hand { deck.has(card) })
    and if have_distinct_ids(deck) { have_distinct_ids(round.cards()) }
}

pub fn Round.anchors(self) -> List<Card> {
  @row.filter(piece => piece.is_pinned).map(piece => piece.card)
}

pub fn Round.cards(self) -> List<Card> { @row.map(piece => piece.card) + @hand }

pub fn Round.respelled(self, spellings: Spellings) -> Round {
  Round {
    purpose: @purpose,
    row: @row.map(piece => Piece { ..piece, card: piece.card.respelled(spellings) }),
    hand: @hand.map(card => card.respelled(spellings)),
  }
}

spec fn can_move(round: Round, id: Int) -> Bool {
  round.hand.any(card => card.id == id)
    or round.row.any(piece => piece.card.id == id and not piece.is_pinned)
}

// Puts a card from the hand or the row so that `at` other cards come before it.
pub fn Round.place(edit self, id: Int, at: Size) {
  claim @anchors() == old @anchors()
  claim is_permutation(@cards(), old @cards())
  claim if can_move(old self, id) {
    piece = @row[min(at, @row.size - 1)]
    piece.card.id == id and not piece.is_pinned
  } else {
    self == old self
  }

  card = @pick_up(id) else return
  @row.insert(min(at, @row.size), Piece { card, is_pinned: false })
}

// Returns a card to the hand, or moves it there.
pub fn Round.hold(edit self, id: Int, at: Size) {
  claim @anchors() == old @anchors()
  claim is_permutation(@cards(), old @cards())

  card = @pick_up(id) else return
  @hand.insert(min(at, @hand.size), card)
}

fn Round.pick_up(edit self, id: Int) -> Card? {
  claim @anchors() == old @anchors()

  if @hand.find_where(card => card.id == id) is some(at) { return @hand.remove(at) }

  at = try @row.find_where(piece => piece.card.id == id and not piece.is_pinned)
  @row.remove(at).card
}
