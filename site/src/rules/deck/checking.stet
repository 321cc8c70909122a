// Checking a finished row, which records its answers and moves the closeness.
part of deck

const outcomes_kept = 40

// Marks the row and records its answers, once every card has been placed. What its claims say is
// spelled out at the end of this file.
pub fn Deck.check(edit self) {
  claim counts_a_row_once(old self, self)
  claim records_each_answer(old self, self)
  claim clears_no_miss_untested(old self, self)
  claim keeps_the_notice_of_a_repeated_fault(old self, self)
  claim clears_what_a_clean_row_tests(old self, self)
  claim moves_the_closeness_by_mistakes(old self, self)
  claim never_moves_the_closeness_the_wrong_way(old self, self)
  claim changes_no_year(old self, self)
  claim shows_the_recorded_row(old self, self)

  :placing(round) = copy @stage else return
  if not round.hand.is_empty() { return }

  @stage = :marked(round)
  @rounds += 1
  record_answers(edit @cards, round.row, @rounds)

  // Other rounds don't follow the level, so they say nothing about it.
  if round.purpose == :drill and not round.anchors().is_empty() {
    mistakes = marking.mistakes(round.row)
    @level = level.after_row(@level, mistakes)
    @outcomes.push(Outcome { round: @rounds, mistakes, gap: typical_gap(round.cards()) })
    if @outcomes.size > outcomes_kept { _ = @outcomes.remove(0) }
  }

  proof repeated_faults_keep_their_shifts(old @cards, @cards, round.row, @rounds)
}

fn record_answers(edit cards: List<Card>, row: [Piece], round_number: Int) {
  claim have_recorded(old cards, cards, row, round_number)

  // What's held is settled first, since one answer can end the notice that holds the next.
  marks = marking.mark_row(row)
  marked = cards.map(card => marks.first_where(mark => mark.piece.card.id == card.id)?.answer)
  records = List.filled_by(cards.size, at => held.to_record(try marked[at], cards[at], row, cards))
  for at, edit card in cards {
    if records[at] is some(answer) {
      card.record(answer, round_number)
    } else if marked[at] is not none {
      card.last_round = round_number
    }
  }
}

// The median of the years from each card's middle to the next one's, or the higher of the middle
// two.
pub fn typical_gap(cards: [Card]) -> Int {
  if cards.size < 2 { return 0 }

  middles = cards.map(card => card.span.middle()).sorted()
  gaps = List.filled_by(middles.size - 1, i => middles[i + 1] - middles[i]).sorted()
  gaps[gaps.size / 2]
}

// A row is never counted twice, or before it's finished.
spec fn counts_a_row_once(before: Deck, after: Deck) -> Bool {
  if before.stage is :placing(round) and round.hand.is_empty() {
    after.stage is :marked(_) and after.rounds == before.rounds + 1
  } else {
    after == before
  }
}

// Each card gets the answer that its mark gave it, unless that's right and its miss stands. A held
// miss that she repeats keeps the outside cards that it went past. A card that wasn't asked is left
// alone.
spec fn records_each_answer(before: Deck, after: Deck) -> Bool {
  if before.stage is :placing(round) and round.hand.is_empty() {
    have_recorded(before.cards, after.cards, round.row, after.rounds)
  }
}

spec fn have_recorded(before: [Card], after: [Card], row: [Piece], round_number: Int) -> Bool {
  after.size == before.size and every i, card in before {
    match marking.mark_row(row).first_where(mark => mark.piece.card.id == card.id)?.answer {
      some(:right)
        if held.is_held(card, before) and not held.passes_a_test(card, row, before) => after[i]
          == Card { ..card, last_round: round_number }
      some(answer) => after[i].answers.last() is some(recorded)
        and held.is_record_of(recorded, answer, card, row, before)
        and (every margin: Margin {
          after[i].is_anchor(margin)
            == (answer == :right and card.was_right() and card.wrong_year(margin) is none)
        })
        and after[i].answers == (card.answers + [recorded])[Int(card.answers.size >= 6)..]
        and after[i] == Card { ..card, answers: after[i].answers, last_round: round_number }
      none => after[i] == card
    }
  }
}

// No right answer clears a held miss unless she was right against a card that tests it.
spec fn clears_no_miss_untested(before: Deck, after: Deck) -> Bool {
  if before.stage is :placing(round) {
    every i, card in before.cards {
      if held.is_held(card, before.cards) and after.cards[i].was_right() {
        held.passes_a_test(card, round.row, before.cards)
      }
    }
  }
}

// She never loses a notice by showing its fault again.
spec fn keeps_the_notice_of_a_repeated_fault(before: Deck, after: Deck) -> Bool {
  if before.stage is :placing(round) {
    every name: Text {
      every direction: Direction {
        keeps_its_shift(before.cards, after.cards, round.row, name, direction)
      }
    }
  }
}

spec fn keeps_its_shift(
  before: [Card],
  after: [Card],
  row: [Piece],
  name: Str,
  direction: Direction,
) -> Bool {
  if shifts.meets_the_rule(before, name, direction)
      and held.repeats_the_fault(row, name, direction, before) {
    shifts.meets_the_rule(after, name, direction)
  }
}

// A clean row clears each miss that it asks along with a card that tests it, as a rebuild does.
spec fn clears_what_a_clean_row_tests(before: Deck, after: Deck) -> Bool {
  if before.stage is :placing(round) and round.hand.is_empty() and is_clean(round.row) {
    every i, card in before.cards {
      if round.row.has(Piece { card, is_pinned: false })
          and round.row.any(other => held.is_tested_by(card, other.card, before.cards)) {
        after.cards[i].was_right()
      }
    }
  }
}

spec fn is_clean(row: [Piece]) -> Bool {
  order.is_in_order(marking.spans(row)) and row.all_distinct(piece => piece.card.id)
}

// A drill among anchors takes the closeness one step by its mistakes, and no other row moves it.
spec fn moves_the_closeness_by_mistakes(before: Deck, after: Deck) -> Bool {
  if before.stage is :placing(round) and round.hand.is_empty() {
    if round.purpose == :drill and round.row.any(piece => piece.is_pinned) {
      made = marking.mistakes(round.row)
      after.level == level.after_row(before.level, made) and after.outcomes.last()?.mistakes == made
    } else {
      after.level == before.level and after.outcomes == before.outcomes
    }
  }
}

// She's never set back by a row that's in order, or moved on by one that isn't.
spec fn never_moves_the_closeness_the_wrong_way(before: Deck, after: Deck) -> Bool {
  if before.stage is :placing(round) {
    if order.is_in_order(marking.spans(round.row)) {
      after.level >= before.level
    } else {
      after.level <= before.level
    }
  }
}

// No row changes a year, so none can lift a bar.
spec fn changes_no_year(before: Deck, after: Deck) -> Bool {
  every i, card in before.cards {
    after.cards[i].wrong_year(after.margin) == card.wrong_year(after.margin)
  }
}

spec fn shows_the_recorded_row(before: Deck, after: Deck) -> Bool {
  if before.stage is :placing(round) and round.hand.is_empty() { after.stage == :marked(round) }
}
