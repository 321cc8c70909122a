// The stages that a round goes through. Each holds its own copies of the cards in play.
part of deck

pub type Stage =
  | idle
  | studying(Round)  // Some of the round's dates are shown before it starts.
  | placing(Round)
  | marked(Round)      // Its cards are as they were before the answers were recorded.
  | relearning(Sheet)  // The sheet's true dates are shown before it starts.
  | appraising(Sheet)
  | appraised(Sheet)  // Its cards are as they were before her years were recorded.

pub Stage is Json

fn Stage.cards(self) -> List<Card> {
  match self {
    :idle => []
    :studying(round) | :placing(round) | :marked(round) => round.cards()
    :relearning(sheet) | :appraising(sheet) | :appraised(sheet) => sheet.cards()
  }
}

fn Stage.is_under_way(self) -> Bool { self is not (:idle | :marked(_) | :appraised(_)) }

// Whether it's under way with a card that isn't in the deck just as it is now.
fn Stage.is_stale(self, cards: [Card]) -> Bool {
  claim result != has_current_cards(self, cards)
  claim if not result and self is :studying(round) | :placing(round) {
    round.anchors().all(anchor => cards.has(anchor))
  }

  @is_under_way() and not @cards().all(card => cards.has(card))
}

// An unfinished row was dealt by which cards were outside a school, so it's left to be dropped.
fn Stage.respelled(self, spelled: Spellings) -> Stage {
  match self {
    :idle | :studying(_) | :placing(_) => self
    :marked(round) => :marked(round.respelled(spelled))
    :relearning(sheet) => :relearning(sheet.respelled(spelled))
    :appraising(sheet) => :appraising(sheet.respelled(spelled))
    :appraised(sheet) => :appraised(sheet.respelled(spelled))
  }
}

spec fn has_current_cards(stage: Stage, cards: [Card]) -> Bool {
  if stage is :studying(_) | :placing(_) | :relearning(_) | :appraising(_) {
    every card in in_play(stage) { cards.has(card) }
  }
}

spec fn in_play(stage: Stage) -> [Card] {
  if stage is :studying(round) | :placing(round) | :marked(round) { return round.cards() }
  if stage is :relearning(sheet) | :appraising(sheet) | :appraised(sheet) {
    sheet.cards()
  } else {
    []
  }
}

spec fn has_in_play(stage: Stage, id: Int) -> Bool { in_play(stage).any(card => card.id == id) }

fn has_school_in_play(stage: Stage, schools: Spellings) -> Bool {
  stage.cards().any(card => schools.has(card.school))
}
