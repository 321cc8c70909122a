// Starting an appraisal, answering its sheet and recording her years.
part of deck

pub fn Deck.can_appraise(self) -> Bool { @cards.any(card => not card.is_new()) }

// Starts an appraisal, in place of any round that's under way.
pub fn Deck.appraise(edit self, this_year: Year, seed: Int) {
  claim if @cards.any(card => not card.is_new()) {
    @stage is :appraising(dealt)
      and appraiser.is_well_chosen(dealt.cards(), @cards, 6, @margin)
      and appraiser.is_well_dealt(dealt, @level, this_year, @margin)
  } else {
    self == old self
  }

  if not @can_appraise() { return }

  var rng = random.new(seed)
  chosen = appraiser.choose(@cards, sheet.max_lines, @margin, edit rng)
  @stage = :appraising(appraiser.sheet_of(chosen, @level, this_year, @margin, edit rng))
}

// The same for both readings of this school's notice.
pub fn Deck.appraise_both(edit self, school: Str, this_year: Year, seed: Int) {
  claim if second_reading.rival_of(shifts.school_named(@cards, school), @cards) is some(rival) {
    @stage is :appraising(dealt)
      and appraiser.is_well_dealt(dealt, @level, this_year, @margin)
      and every card in dealt.cards() {
        not card.is_new() and (card.school == school or card.school == rival)
      }
  } else {
    self == old self
  }

  rival = second_reading.rival_of(shifts.school_named(@cards, school), @cards) else return

  var rng = random.new(seed)
  chosen = appraiser.choose_from_both(@cards, school, rival, @margin, edit rng)
  @stage = :appraising(appraiser.sheet_of(chosen, @level, this_year, @margin, edit rng))
}

// Starts the lesson for a school that's misdated, in place of any round that's under way.
pub fn Deck.relearn(edit self, school: Str, this_year: Year, seed: Int) {
  claim if misdating.misdating_of(@cards, school, @margin) is not none {
    @stage is :relearning(dealt)
      and dealt.lines.size == min(
        6,
        @cards.count(card => card.school == school and card.wrong_year(@margin) is not none),
      )
      and appraiser.is_well_dealt(dealt, @level, this_year, @margin)
      and every card in dealt.cards() {
        card.school == school and card.wrong_year(@margin) is not none
      }
  } else {
    self == old self
  }

  if misdating.misdating_of(@cards, school, @margin) is none { return }

  var rng = random.new(seed)
  chosen = appraiser.to_relearn(@cards, school, @margin, edit rng)
  @stage = :relearning(appraiser.sheet_of(chosen, @level, this_year, @margin, edit rng))
}

pub fn Deck.reply(edit self, id: Int, reply: Reply) {
  // Only that card's reply changes, and never while the dates are shown.
  claim if old @stage is :appraising(was) {
    @stage is :appraising(now)
      and now.lines
        == was.lines.map(line => if line.card.id == id { Line { ..line, reply } } else { line })
  } else {
    self == old self
  }

  if edit @stage is :appraising(open) { open.answer(id, reply) }
}

// Records her years, once every card on the sheet has one.
pub fn Deck.check_sheet(edit self) {
  // A sheet is never counted twice, or before it's finished. Each of its cards then has her year,
  // and is the latest to have been appraised. No other card is touched.
  claim if old @stage is :appraising(open)
      and every line in open.lines { line.year() is not none } {
    @stage == :appraised(open) and every i, card in old @cards {
      match open.lines.first_where(line => line.card == card) {
        some(line) => @cards[i].estimate?.year == line.year()
          and every other in old @cards { other.last_appraised() < @cards[i].last_appraised() }
        none => @cards[i] == card
      }
    }
  } else {
    self == old self
  }

  // At this margin or any that she sets later, a card's year is as right or wrong as its line says.
  claim if old @stage is :appraising(open) and open.is_finished() {
    every i, card in old @cards {
      if open.lines.first_where(line => line.card == card) is some(line) {
        every margin: Margin { @cards[i].wrong_year(margin) == line.wrong_year(margin) }
      }
    }
  }

  // No answer from a row changes, and so no shift or held miss does.
  claim differ_only_in_years(old @cards, @cards)
  claim shifts.have_same_shifts(old @cards, @cards)
  claim every i, card in old @cards {
    held.is_held(@cards[i], @cards) == held.is_held(card, old @cards)
  }

  // Only a right year that she types lifts a bar.
  claim every i, card in old @cards {
    if card.wrong_year(@margin) is not none and @cards[i].wrong_year(@margin) is none {
      old @stage is :appraising(open) and any line in open.lines {
        line.card == card
          and line.reply is :typed(text)
          and dates.read_year(text) is some(year)
          and card.span.from - @margin.years <= year <= card.span.to + @margin.years
      }
    }
  }

  :appraising(finished) = copy @stage else return
  if not finished.is_finished() { return }

  appraisal = (@cards.map(card => card.last_appraised()).max() else 0) + 1
  @stage = :appraised(finished)
  @cards = @cards.map(card => match finished.estimate_for(card, appraisal) {
    some(estimate) => Card { ..card, estimate }
    none => card
  })

  proof shifts.years_move_no_shift(old @cards, @cards)
}
