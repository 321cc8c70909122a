// A deck: its cards, her progress with them, and the round that's under way. What she can do to
// it is in deck/, a file to each job.
import json { Json }
import random
import ./appraiser
import ./card { Card, Direction, Margin, Spellings, differ_only_in_years, have_distinct_ids }
import ./card_list
import ./closeness
import ./dates
import ./dealer
import ./entry { Entry, Names, Problem, is_made_from, key_of, spellings, tidy }
import ./held
import ./level { Level }
import ./marking
import ./misdating
import ./order
import ./round { Piece, Round, is_playable }
import ./school_rounds
import ./second_reading
import ./sheet { Line, Reply, Sheet }
import ./shifts
import ./span { Year }

part deck/stage, deck/opening, deck/rows, deck/checking
part deck/appraisals, deck/margin, deck/editing, proofs/deck

// How a row of the ordinary drill went. `gap` is the typical number of years between neighbors.
pub data Outcome { round: Int, mistakes: Int, gap: Int }
pub Outcome is Json

pub type Deck {
  pub readonly cards: List<Card> = [],
  // Nobody can know an invented date, so those cards are shown before they're first asked.
  pub readonly is_invented: Bool = false,
  pub readonly level: Level = 1,  // The page calls this the closeness.
  pub readonly margin: Margin = :twenty,
  pub readonly rounds: Int = 0,
  pub readonly outcomes: List<Outcome> = [],
  pub readonly stage: Stage = :idle,
  next_id: Int = 1,
}
  // Every anchor in an unfinished round is one of the deck's cards just as it is now, and that
  // card's recent answers and year are right. An unfinished sheet's claims suit the margin.
  claim match @stage {
    :studying(round) | :placing(round) => has_current_anchors(round, @cards, @margin)
    :relearning(open) | :appraising(open) => open.is_fair(@margin)
    :idle | :marked(_) | :appraised(_) => true
  }
  // Rounds, answers and misses all know a card by its id, so no two are ever given the same one.
  // A saved deck that breaks this is mended by `from_saved`, since she would lose one that's
  // refused.
  claim every method {
    if have_distinct_ids(old @cards) { have_distinct_ids(@cards) }
  }
  // A round holds copies of its cards, and is never marked by dates that have since been changed.
  claim every method {
    if has_current_cards(old @stage, old @cards) { has_current_cards(@stage, @cards) }
  }
  // Playing a round changes no card until it's checked.
  claim every method except [
    check,
    check_sheet,
    add,
    add_all,
    revise,
    respell,
    remove,
    restore,
    start_over,
  ] { @cards == old @cards }
  // Nothing but checking a row or starting over moves the closeness or the record of her rows.
  claim every method except [check, start_over] {
    @level == old @level and @rounds == old @rounds and @outcomes == old @outcomes
  }
  claim every method except [set_margin] { @margin == old @margin }

pub Deck is Json

fn has_current_anchors(round: Round, cards: [Card], margin: Margin) -> Bool {
  round.anchors().all(anchor => cards.has(anchor) and anchor.is_anchor(margin))
}

pub proof fn wrong_years_are_never_pinned(deck: Deck) {
  claim if have_distinct_ids(deck.cards) and deck.stage is :studying(round) | :placing(round) {
    every card in deck.cards {
      if card.wrong_year(deck.margin) is not none {
        not round.anchors().any(anchor => anchor.id == card.id)
      }
    }
  }
}

pub fn Deck.new(cards: List<Card> = [], is_invented: Bool = false) -> Deck {
  Deck { cards, is_invented, next_id: (cards.map(card => card.id).max() else 0) + 1 }
}

// The ids from here up are unused. A restored card may be from a deck whose count had got further.
fn Deck.first_free_id(self) -> Int {
  claim result >= @next_id and every card in @cards { card.id < result }

  max(@next_id, (@cards.map(card => card.id).max() else 0) + 1)
}

pub fn Deck.hide_dates(edit self) {
  claim @stage == match old @stage {
    :studying(shown) => :placing(shown)
    :relearning(shown) => :appraising(shown)
    else => old @stage
  }

  if @stage is :studying(round) { @stage = :placing(round) }
  if @stage is :relearning(shown) { @stage = :appraising(shown) }
}

// Forgets every answer and year, and keeps the cards and the margin.
pub fn Deck.start_over(edit self) {
  claim @level == 1 and @stage == :idle and @cards.size == old @cards.size
  claim every i, card in old @cards {
    @cards[i] == Card { ..card, answers: [], last_round: 0, estimate: none }
  }

  cards = @cards.map(card => Card { ..card, answers: [], last_round: 0, estimate: none })
  self = Deck { cards, is_invented: @is_invented, margin: @margin, next_id: @next_id }
}
