// Checking a finished row, which records its answers and moves the closeness.
part of deck

const outcomes_kept = 40

// Marks the row and records its answers, once every card has been placed.
pub fn Deck.check(edit self) {
  // A row is never counted twice, or before it's finished.
  spec is_finished = old @stage is :placing(open) and open.hand.is_empty()
  claim if is_finished {
    @stage is :marked(_) and @rounds == old @rounds + 1
  } else {
    self == old self
  }

  // Each card gets the answer that its mark gave it, unless that's right and its miss stands. A
  // held miss that she repeats keeps the outside cards that it went past. A card that wasn't asked
  // is left alone.
  claim if is_finished and old @stage is :placing(finished) {
    have_recorded(old @cards, @cards, finished.row, @rounds)
  }

  // No right answer clears a held miss unless she was right against a card that tests it.
  claim if old @stage is :placing(finished) {
    every i, card in old @cards {
      if held.is_held(card, old @cards) and @cards[i].was_right() {
        held.passes_a_test(card, finished.row, old @cards)
      }
    }
  }

  // She never loses a notice by showing its fault again.
  claim if old @stage is :placing(finished) {
    every name: Text {
      every direction: Direction {
        if diagnosis.meets_the_rule(old @cards, name, direction)
            and held.repeats_the_fault(finished.row, name, direction, old @cards) {
          diagnosis.meets_the_rule(@cards, name, direction)
        }
      }
    }
  }

  // A clean row clears each miss that it asks along with a card that tests it, as a rebuild does.
  claim if is_finished and old @stage is :placing(finished) and is_clean(finished.row) {
    every i, card in old @cards {
      if finished.row.has(Piece { card, is_pinned: false })
          and finished.row.any(other => held.is_tested_by(card, other.card, old @cards)) {
        @cards[i].was_right()
      }
    }
  }

  // A drill among anchors takes the closeness one step by its mistakes, and no other row moves it.
  claim if is_finished and old @stage is :placing(finished) {
    if finished.purpose == :drill and finished.row.any(piece => piece.is_pinned) {
      made = marking.mistakes(finished.row)
      @level == level.after_row(old @level, made) and @outcomes.last()?.mistakes == made
    } else {
      @level == old @level and @outcomes == old @outcomes
    }
  }

  // She's never set back by a row that's in order, or moved on by one that isn't.
  claim if old @stage is :placing(finished) {
    if order.is_in_order(marking.spans(finished.row)) {
      @level >= old @level
    } else {
      @level <= old @level
    }
  }

  // No row changes a year, so none can lift a bar.
  claim every i, card in old @cards { @cards[i].wrong_year(@margin) == card.wrong_year(@margin) }

  // The row that she's then shown is the one that was recorded.
  claim if is_finished and old @stage is :placing(finished) { @stage == :marked(finished) }

  :placing(round) = copy @stage else return
  if not round.hand.is_empty() { return }

  @stage = :marked(round)
  @rounds += 1
  record_answers(edit @cards, round.row, @rounds)
  prove every name: Text {
    every direction: Direction {
      if diagnosis.meets_the_rule(old @cards, name, direction)
          and held.repeats_the_fault(round.row, name, direction, old @cards) {
        diagnosis.meets_the_rule(@cards, name, direction)
      }
    }
  } by {
    a_repeated_fault_keeps_its_shift(old @cards, @cards, round.row, @rounds, name, direction)
  }

  // Other rounds don't follow the level, so they say nothing about it.
  if round.purpose == :drill and not round.anchors().is_empty() {
    mistakes = marking.mistakes(round.row)
    @level = level.after_row(@level, mistakes)
    @outcomes.push(Outcome { round: @rounds, mistakes, gap: typical_gap(round.cards()) })
    if @outcomes.size > outcomes_kept { _ = @outcomes.remove(0) }
  }
}

spec fn is_clean(row: [Piece]) -> Bool {
  order.is_in_order(marking.spans(row)) and row.all_distinct(piece => piece.card.id)
}

spec fn have_recorded(before: [Card], after: [Card], row: [Piece], round_number: Int) -> Bool {
  after.size == before.size and every i, card in before {
    match marking.mark_row(row).first_where(mark => mark.piece.card.id == card.id)?.answer {
      some(:right)
        if held.is_held(card, before) and not held.passes_a_test(card, row, before) => after[i]
          == Card { ..card, last_round: round_number }
      some(answer) => after[i].answers.last() is some(recorded)
        and held.is_record_of(recorded, answer, card, row, before)
        and (every margin: Margin {
          after[i].is_anchor(margin)
            == (answer == :right and card.was_right() and card.wrong_year(margin) is none)
        })
        and after[i].answers == (card.answers + [recorded])[Int(card.answers.size >= 6)..]
        and after[i] == Card { ..card, answers: after[i].answers, last_round: round_number }
      none => after[i] == card
    }
  }
}

fn record_answers(edit cards: List<Card>, row: [Piece], round_number: Int) {
  claim have_recorded(old cards, cards, row, round_number)

  // What's held is settled first, since one answer can end the notice that holds the next.
  marks = marking.mark_row(row)
  marked = cards.map(card => marks.first_where(mark => mark.piece.card.id == card.id)?.answer)
  records = List.filled_by(cards.size, at => held.to_record(try marked[at], cards[at], row, cards))
  for at, edit card in cards {
    if records[at] is some(answer) {
      card.record(answer, round_number)
    } else if marked[at] is not none {
      card.last_round = round_number
    }
  }
}

// The median of the years from each card's middle to the next one's.
pub fn typical_gap(cards: [Card]) -> Int {
  if cards.size < 2 { return 0 }

  middles = cards.map(card => card.span.middle()).sorted()
  gaps = List.filled_by(middles.size - 1, i => middles[i + 1] - middles[i]).sorted()
  gaps[gaps.size / 2]
}
