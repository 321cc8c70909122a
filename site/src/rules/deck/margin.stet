// Changing the margin, and what that does to the round that's under way.
part of deck

// `this_year` and `seed` are for any claim that has to be drawn again.
pub fn Deck.set_margin(edit self, margin: Margin, this_year: Year, seed: Int) {
  // No card changes, and so no year, answer, shift or held miss does. Nor does the closeness.
  claim self == Deck { ..old self, margin, stage: @stage }
  claim if margin == old @margin { self == old self }

  // A row only ends if it pins a card that's now barred, and a sheet never does.
  claim match old @stage {
    :studying(round) | :placing(round) => @stage
      == if round.anchors().any(card => card.is_barred(margin)) { :idle } else { old @stage }
    :relearning(was) =>
      @stage is :relearning(now) and appraiser.is_refitted(was, now, @level, this_year, margin)
    :appraising(was) =>
      @stage is :appraising(now) and appraiser.is_refitted(was, now, @level, this_year, margin)
    :idle | :marked(_) | :appraised(_) => @stage == old @stage
  }

  var rng = random.new(seed)
  @stage = match @stage {
    :studying(round) | :placing(round) if not has_current_anchors(round, @cards, margin) => :idle
    :relearning(open) => :relearning(appraiser.refit(open, @level, this_year, margin, edit rng))
    :appraising(open) => :appraising(appraiser.refit(open, @level, this_year, margin, edit rng))
    else => @stage
  }

  @margin = margin
}

spec fn with_margin(deck: Deck, margin: Margin, this_year: Year, seed: Int) -> Deck {
  var changed = deck
  changed.set_margin(margin, this_year, seed)
  changed
}

// Her anchors and notices are worked out from the cards and the margin, and from nothing else.
pub proof fn a_margin_can_be_taken_back(deck: Deck, margin: Margin, this_year: Year, seed: Int) {
  spec back = with_margin(with_margin(deck, margin, this_year, seed), deck.margin, this_year, seed)
  claim back.cards == deck.cards and back.margin == deck.margin
}
