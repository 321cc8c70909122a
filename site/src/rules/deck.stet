// A deck: its cards, her progress with them, and the round that's under way.
import json { Json }
import random
import ./appraiser
import ./card { Card, Direction, Margin, differ_only_in_years, have_distinct_ids }
import ./card_list
import ./closeness
import ./dates
import ./dealer
import ./diagnosis
import ./entry { Entry, Names, Problem, is_made_from, key_of, spellings, tidy }
import ./held
import ./level { Level }
import ./marking
import ./misdating
import ./order
import ./round { Piece, Round, is_playable }
import ./school_rounds
import ./sheet { Line, Reply, Sheet }
import ./span { Year }

part proofs/deck

const outcomes_kept = 40

pub type Stage =
  | idle
  | studying(Round)  // Some of the round's dates are shown before it starts.
  | placing(Round)
  | marked(Round)      // Its cards are as they were before the answers were recorded.
  | relearning(Sheet)  // The sheet's true dates are shown before it starts.
  | appraising(Sheet)
  | appraised(Sheet)  // Its cards are as they were before her years were recorded.

pub Stage is Json

fn Stage.cards(self) -> List<Card> {
  match self {
    :idle => []
    :studying(round) | :placing(round) | :marked(round) => round.cards()
    :relearning(sheet) | :appraising(sheet) | :appraised(sheet) => sheet.cards()
  }
}

fn Stage.is_under_way(self) -> Bool { self is not (:idle | :marked(_) | :appraised(_)) }

// An unfinished row was dealt by which cards were outside a school, so it's left to be dropped.
fn Stage.respelled(self, spelled: Map<Text, Text>) -> Stage {
  match self {
    :idle | :studying(_) | :placing(_) => self
    :marked(round) => :marked(round.respelled(spelled))
    :relearning(sheet) => :relearning(sheet.respelled(spelled))
    :appraising(sheet) => :appraising(sheet.respelled(spelled))
    :appraised(sheet) => :appraised(sheet.respelled(spelled))
  }
}

// How a row of the ordinary drill went. `gap` is the typical number of years between neighbors.
pub data Outcome { round: Int, mistakes: Int, gap: Int }
pub Outcome is Json

pub type Deck {
  pub readonly cards: List<Card> = [],
  // Nobody can know an invented date, so those cards are shown before they're first asked.
  pub readonly is_invented: Bool = false,
  pub readonly level: Level = 1,
  pub readonly margin: Margin = :twenty,
  pub readonly rounds: Int = 0,
  pub readonly outcomes: List<Outcome> = [],
  pub readonly stage: Stage = :idle,
  next_id: Int = 1,
}
  // Every anchor in an unfinished round is one of the deck's cards just as it is now, and that
  // card's recent answers and year are right. An unfinished sheet's claims suit the margin.
  claim match @stage {
    :studying(round) | :placing(round) => has_current_anchors(round, @cards, @margin)
    :relearning(open) | :appraising(open) => open.is_fair(@margin)
    :idle | :marked(_) | :appraised(_) => true
  }
  // Rounds, answers and misses all know a card by its id, so no two are ever given the same one.
  // A saved deck that breaks this is mended by `from_saved`, since she would lose one that's
  // refused.
  claim every method {
    if have_distinct_ids(old @cards) { have_distinct_ids(@cards) }
  }
  // A round holds copies of its cards, and is never marked by dates that have since been changed.
  claim every method {
    if has_current_cards(old @stage, old @cards) { has_current_cards(@stage, @cards) }
  }
  // Playing a round changes no card until it's checked.
  claim every method except [
    check,
    check_sheet,
    add,
    add_all,
    revise,
    respell,
    remove,
    restore,
    start_over,
  ] { @cards == old @cards }
  // Nothing but checking a row or starting over moves the closeness or the record of her rows.
  claim every method except [check, start_over] {
    @level == old @level and @rounds == old @rounds and @outcomes == old @outcomes
  }
  claim every method except [set_margin] { @margin == old @margin }

pub Deck is Json

fn has_current_anchors(round: Round, cards: [Card], margin: Margin) -> Bool {
  round.anchors().all(anchor => cards.has(anchor) and anchor.is_anchor(margin))
}

spec fn has_current_cards(stage: Stage, cards: [Card]) -> Bool {
  if stage is :studying(_) | :placing(_) | :relearning(_) | :appraising(_) {
    every card in in_play(stage) { cards.has(card) }
  }
}

spec fn in_play(stage: Stage) -> [Card] {
  if stage is :studying(round) | :placing(round) | :marked(round) { return round.cards() }
  if stage is :relearning(sheet) | :appraising(sheet) | :appraised(sheet) {
    sheet.cards()
  } else {
    []
  }
}

spec fn has_in_play(stage: Stage, id: Int) -> Bool { in_play(stage).any(card => card.id == id) }

fn has_school_in_play(stage: Stage, school: Str) -> Bool {
  stage.cards().any(card => card.school == school)
}

pub fn Deck.new(cards: List<Card> = [], is_invented: Bool = false) -> Deck {
  Deck { cards, is_invented, next_id: (cards.map(card => card.id).max() else 0) + 1 }
}

// Reads a saved deck. It then has all that the claims on Deck's methods start from.
pub fn Deck.from_saved(text: Str) -> Deck? {
  claim (result is none) == (json.try_decode<Deck>(text) is none)
  claim if result is some(deck) { is_sound(deck) }

  // She keeps every card, answer and year, and a deck that needed no mending is left as it was.
  claim if result is some(deck) and json.try_decode<Deck>(text) is some(saved) {
    differ_only_in_ids_and_schools(saved.cards, deck.cards)
      and are_joined(saved.cards, deck.cards)
      and if is_sound(saved) and are_joined(saved.cards, saved.cards) { deck == saved }
  }

  found = try json.try_decode<Deck>(text)
  spelled = spellings(found.cards)
  joined = found.cards.map(card => card.respelled(spelled))
  prove are_joined(found.cards, joined)
  prove if are_joined(found.cards, found.cards) { joined == found.cards }
  stage = if joined == found.cards { copy found.stage } else { found.stage.respelled(spelled) }
  cards = with_own_ids(joined, found.first_free_id())
  is_stale = stage.is_under_way() and not stage.cards().all(card => cards.has(card))
  prove if stage is :studying(round) | :placing(round) {
    round.anchors().all(anchor => anchor.is_anchor(found.margin))
      and if not is_stale { round.anchors().all(anchor => cards.has(anchor)) }
  }

  if cards == joined and not is_stale { return Deck { ..found, cards, stage } }

  Deck { ..found, cards, stage: :idle, next_id: found.first_free_id() + cards.size }
}

// Whether the schools whose names have one key are now one school, by one of its own spellings.
spec fn are_joined(before: [Card], after: [Card]) -> Bool {
  after.size == before.size and every i, card in before {
    (any mate in before {
      key_of(mate.school) == key_of(card.school) and after[i].school == tidy(mate.school)
    })
      and every j, other in before {
        if key_of(other.school) == key_of(card.school) { after[j].school == after[i].school }
      }
  }
}

spec fn differ_only_in_ids_and_schools(before: [Card], after: [Card]) -> Bool {
  after.size == before.size and every i, card in before {
    after[i] == Card { ..card, id: after[i].id, school: after[i].school }
  }
}

spec fn differ_only_in_ids(before: [Card], after: [Card]) -> Bool {
  after.size == before.size
    and every i, card in before { after[i] == Card { ..card, id: after[i].id } }
}

// Gives a new id to each card that has an earlier card's.
fn with_own_ids(cards: [Card], free_id: Int) -> List<Card> {
  proved require every card in cards { card.id < free_id }
  claim have_distinct_ids(result) and differ_only_in_ids(cards, result)
  claim if have_distinct_ids(cards) { result == cards }

  var seen = Set<Int>(), renumbered = List<Card>()
  for at, card in cards {
    invariant every done in renumbered { seen.has(done.id) or free_id <= done.id < free_id + at }
    invariant every id in seen { cards[..at].any(done => done.id == id) }
    invariant if have_distinct_ids(cards) { renumbered == cards[..at] }

    id = if seen.add(card.id) { card.id } else { free_id + at }
    renumbered.push(Card { ..card, id })
  }

  renumbered
}

spec fn is_sound(deck: Deck) -> Bool {
  have_distinct_ids(deck.cards) and has_current_cards(deck.stage, deck.cards)
}

pub fn Deck.can_deal(self) -> Bool { @cards.size >= 2 }

// Starts the next round, unless one is already under way.
pub fn Deck.deal(edit self, seed: Int) {
  claim @cards == old @cards
  claim if @cards.size >= 2 and old @stage is :idle | :marked(_) | :appraised(_) {
    @stage is :studying(dealt) | :placing(dealt) and is_playable(dealt, @cards, @margin)
  } else {
    self == old self
  }

  // A probe only follows a drill that had a mistake.
  claim if old @stage is :idle | :marked(_) | :appraised(_)
      and @stage is :studying(dealt) | :placing(dealt) {
    dealt.purpose == :drill
      or (old @stage is :marked(checked)
        and checked.purpose == :drill
        and not order.is_in_order(marking.spans(checked.row)))
  }

  // The claim below would pass a drill that pinned nothing.
  claim if old @stage is :idle | :marked(_) | :appraised(_)
      and @stage is :studying(dealt) | :placing(dealt) {
    dealt.purpose is :probe(_) or dealer.uses_her_anchors(dealt, @cards, @margin)
  }

  // A drill is dealt to fit the closeness that she's at now.
  claim if old @stage is :idle | :marked(_) | :appraised(_)
      and @stage is :studying(dealt) | :placing(dealt) {
    dealt.purpose is :probe(_)
      or closeness.keeps_close(
        dealt,
        card.by_date(@cards),
        level.reach(@level, @cards.size),
        @rounds + 1,
        @margin,
      )
  }

  if not @can_deal() or @stage.is_under_way() { return }

  var rng = random.new(seed)
  probe = if @stage is :marked(last) {
    school_rounds.probe(@cards, last, @margin, edit rng)
  } else {
    none
  }

  round = probe else dealer.drill(@cards, @level, @rounds + 1, @margin, edit rng)
  has_strangers = @is_invented and round.hand.any(card => card.is_new())
  @stage = if has_strangers { :studying(round) } else { :placing(round) }
}

// Starts the lesson for a school that has shifted, in place of any round that's under way.
pub fn Deck.rebuild(edit self, school: Str, seed: Int) {
  claim @cards == old @cards
  claim if school_rounds.can_rebuild(@cards, school, @margin) {
    @stage is :studying(dealt)
      and dealt.purpose == :rebuild(school)
      and is_playable(dealt, @cards, @margin)
      and held.tests_each_miss(dealt, school, @cards)
  } else {
    self == old self
  }

  if not school_rounds.can_rebuild(@cards, school, @margin) { return }

  var rng = random.new(seed)
  @stage = :studying(school_rounds.rebuild(@cards, school, @margin, edit rng))
}

// The same for the second reading of that school's notice.
pub fn Deck.rebuild_rival(edit self, school: Str, seed: Int) {
  claim @cards == old @cards
  claim if diagnosis.school_named(@cards, school).rival(@cards) is some(rival)
      and school_rounds.can_rebuild_rival(@cards, rival, @margin) {
    @stage is :studying(dealt)
      and dealt.purpose == :rebuild(rival)
      and is_playable(dealt, @cards, @margin)
      and held.tests_each_miss(dealt, school, @cards)
  } else {
    self == old self
  }

  var rng = random.new(seed)
  @stage = :studying(school_rounds.rebuild_rival(@cards, school, @margin, edit rng) else return)
}

pub fn Deck.hide_dates(edit self) {
  claim @stage == match old @stage {
    :studying(shown) => :placing(shown)
    :relearning(shown) => :appraising(shown)
    else => old @stage
  }

  if @stage is :studying(round) { @stage = :placing(round) }
  if @stage is :relearning(shown) { @stage = :appraising(shown) }
}

// Cards can only be moved while the dates are hidden, and never once the row has been checked.
spec fn only_rearranges(before: Stage, after: Stage) -> Bool {
  :placing(was) = before else return after == before
  after is :placing(now)
    and now.purpose == was.purpose
    and now.anchors() == was.anchors()
    and is_permutation(now.cards(), was.cards())
}

pub fn Deck.place(edit self, id: Int, at: Size) {
  claim only_rearranges(old @stage, @stage)

  if edit @stage is :placing(round) { round.place(id, at) }
}

pub fn Deck.hold(edit self, id: Int, at: Size) {
  claim only_rearranges(old @stage, @stage)

  if edit @stage is :placing(round) { round.hold(id, at) }
}

// Marks the row and records its answers, once every card has been placed.
pub fn Deck.check(edit self) {
  // A row is never counted twice, or before it's finished.
  spec is_finished = old @stage is :placing(open) and open.hand.is_empty()
  claim if is_finished {
    @stage is :marked(_) and @rounds == old @rounds + 1
  } else {
    self == old self
  }

  // Each card gets the answer that its mark gave it, unless that's right and its miss stands. A
  // held miss that she repeats keeps the outside cards that it went past. A card that wasn't asked
  // is left alone.
  claim if is_finished and old @stage is :placing(finished) {
    have_recorded(old @cards, @cards, finished.row, @rounds)
  }

  // No right answer clears a held miss unless she was right against a card that tests it.
  claim if old @stage is :placing(finished) {
    every i, card in old @cards {
      if held.is_held(card, old @cards) and @cards[i].was_right() {
        held.passes_a_test(card, finished.row, old @cards)
      }
    }
  }

  // She never loses a notice by showing its fault again.
  claim if old @stage is :placing(finished) {
    every name: Text {
      every direction: Direction {
        if diagnosis.meets_the_rule(old @cards, name, direction)
            and held.repeats_the_fault(finished.row, name, direction, old @cards) {
          diagnosis.meets_the_rule(@cards, name, direction)
        }
      }
    }
  }

  // A clean row clears each miss that it asks along with a card that tests it, as a rebuild does.
  claim if is_finished and old @stage is :placing(finished) and is_clean(finished.row) {
    every i, card in old @cards {
      if finished.row.has(Piece { card, is_pinned: false })
          and finished.row.any(other => held.is_tested_by(card, other.card, old @cards)) {
        @cards[i].was_right()
      }
    }
  }

  // A drill among anchors takes the closeness one step by its mistakes, and no other row moves it.
  claim if is_finished and old @stage is :placing(finished) {
    if finished.purpose == :drill and finished.row.any(piece => piece.is_pinned) {
      made = marking.mistakes(finished.row)
      @level == level.after_row(old @level, made) and @outcomes.last()?.mistakes == made
    } else {
      @level == old @level and @outcomes == old @outcomes
    }
  }

  // She's never set back by a row that's in order, or moved on by one that isn't.
  claim if old @stage is :placing(finished) {
    if order.is_in_order(marking.spans(finished.row)) {
      @level >= old @level
    } else {
      @level <= old @level
    }
  }

  // No row changes a year, so none can lift a bar.
  claim every i, card in old @cards { @cards[i].wrong_year(@margin) == card.wrong_year(@margin) }

  // The row that she's then shown is the one that was recorded.
  claim if is_finished and old @stage is :placing(finished) { @stage == :marked(finished) }

  :placing(round) = copy @stage else return
  if not round.hand.is_empty() { return }

  @stage = :marked(round)
  @rounds += 1
  record_answers(edit @cards, round.row, @rounds)
  prove every name: Text {
    every direction: Direction {
      if diagnosis.meets_the_rule(old @cards, name, direction)
          and held.repeats_the_fault(round.row, name, direction, old @cards) {
        diagnosis.meets_the_rule(@cards, name, direction)
      }
    }
  } by {
    a_repeated_fault_keeps_its_shift(old @cards, @cards, round.row, @rounds, name, direction)
  }

  // Other rounds don't follow the level, so they say nothing about it.
  if round.purpose == :drill and not round.anchors().is_empty() {
    mistakes = marking.mistakes(round.row)
    @level = level.after_row(@level, mistakes)
    @outcomes.push(Outcome { round: @rounds, mistakes, gap: typical_gap(round.cards()) })
    if @outcomes.size > outcomes_kept { _ = @outcomes.remove(0) }
  }
}

spec fn is_clean(row: [Piece]) -> Bool {
  order.is_in_order(marking.spans(row)) and row.all_distinct(piece => piece.card.id)
}

spec fn have_recorded(before: [Card], after: [Card], row: [Piece], round_number: Int) -> Bool {
  after.size == before.size and every i, card in before {
    match marking.mark_row(row).first_where(mark => mark.piece.card.id == card.id)?.answer {
      some(:right)
        if held.is_held(card, before) and not held.passes_a_test(card, row, before) => after[i]
          == Card { ..card, last_round: round_number }
      some(answer) => after[i].answers.last() is some(recorded)
        and held.is_record_of(recorded, answer, card, row, before)
        and (every margin: Margin {
          after[i].is_anchor(margin)
            == (answer == :right and card.was_right() and card.wrong_year(margin) is none)
        })
        and after[i].answers == (card.answers + [recorded])[Int(card.answers.size >= 6)..]
        and after[i] == Card { ..card, answers: after[i].answers, last_round: round_number }
      none => after[i] == card
    }
  }
}

fn record_answers(edit cards: List<Card>, row: [Piece], round_number: Int) {
  claim have_recorded(old cards, cards, row, round_number)

  // What's held is settled first, since one answer can end the notice that holds the next.
  marks = marking.mark_row(row)
  marked = cards.map(card => marks.first_where(mark => mark.piece.card.id == card.id)?.answer)
  records = List.filled_by(cards.size, at => held.to_record(try marked[at], cards[at], row, cards))
  for at, edit card in cards {
    if records[at] is some(answer) {
      card.record(answer, round_number)
    } else if marked[at] is not none {
      card.last_round = round_number
    }
  }
}

// The median of the years from each card's middle to the next one's.
pub fn typical_gap(cards: [Card]) -> Int {
  if cards.size < 2 { return 0 }

  middles = cards.map(card => card.span.middle()).sorted()
  gaps = List.filled_by(middles.size - 1, i => middles[i + 1] - middles[i]).sorted()
  gaps[gaps.size / 2]
}

pub fn Deck.can_appraise(self) -> Bool { @cards.any(card => not card.is_new()) }

// Starts an appraisal, in place of any round that's under way.
pub fn Deck.appraise(edit self, this_year: Year, seed: Int) {
  claim if @cards.any(card => not card.is_new()) {
    @stage is :appraising(dealt)
      and appraiser.is_well_chosen(dealt.cards(), @cards, 6, @margin)
      and appraiser.is_well_dealt(dealt, @level, this_year, @margin)
  } else {
    self == old self
  }

  if not @can_appraise() { return }

  var rng = random.new(seed)
  chosen = appraiser.choose(@cards, sheet.max_lines, @margin, edit rng)
  @stage = :appraising(appraiser.sheet_of(chosen, @level, this_year, @margin, edit rng))
}

// The same for both readings of this school's notice.
pub fn Deck.appraise_both(edit self, school: Str, this_year: Year, seed: Int) {
  claim if diagnosis.school_named(@cards, school).rival(@cards) is some(rival) {
    @stage is :appraising(dealt)
      and appraiser.is_well_dealt(dealt, @level, this_year, @margin)
      and every card in dealt.cards() {
        not card.is_new() and (card.school == school or card.school == rival)
      }
  } else {
    self == old self
  }

  rival = diagnosis.school_named(@cards, school).rival(@cards) else return

  var rng = random.new(seed)
  chosen = appraiser.choose_from_both(@cards, school, rival, @margin, edit rng)
  @stage = :appraising(appraiser.sheet_of(chosen, @level, this_year, @margin, edit rng))
}

// Starts the lesson for a school that's misdated, in place of any round that's under way.
pub fn Deck.relearn(edit self, school: Str, this_year: Year, seed: Int) {
  claim if misdating.misdating_of(@cards, school, @margin) is not none {
    @stage is :relearning(dealt)
      and dealt.lines.size == min(
        6,
        @cards.count(card => card.school == school and card.wrong_year(@margin) is not none),
      )
      and appraiser.is_well_dealt(dealt, @level, this_year, @margin)
      and every card in dealt.cards() {
        card.school == school and card.wrong_year(@margin) is not none
      }
  } else {
    self == old self
  }

  if misdating.misdating_of(@cards, school, @margin) is none { return }

  var rng = random.new(seed)
  chosen = appraiser.to_relearn(@cards, school, @margin, edit rng)
  @stage = :relearning(appraiser.sheet_of(chosen, @level, this_year, @margin, edit rng))
}

pub fn Deck.reply(edit self, id: Int, reply: Reply) {
  // Only that card's reply changes, and never while the dates are shown.
  claim if old @stage is :appraising(was) {
    @stage is :appraising(now)
      and now.lines
        == was.lines.map(line => if line.card.id == id { Line { ..line, reply } } else { line })
  } else {
    self == old self
  }

  if edit @stage is :appraising(open) { open.answer(id, reply) }
}

// Records her years, once every card on the sheet has one.
pub fn Deck.check_sheet(edit self) {
  // A sheet is never counted twice, or before it's finished. Each of its cards then has her year,
  // and is the latest to have been appraised. No other card is touched.
  claim if old @stage is :appraising(open)
      and every line in open.lines { line.year() is not none } {
    @stage == :appraised(open) and every i, card in old @cards {
      match open.lines.first_where(line => line.card == card) {
        some(line) => @cards[i].estimate?.year == line.year()
          and every other in old @cards { other.last_appraised() < @cards[i].last_appraised() }
        none => @cards[i] == card
      }
    }
  } else {
    self == old self
  }

  // At this margin or any that she sets later, a card's year is as right or wrong as its line says.
  claim if old @stage is :appraising(open) and open.is_finished() {
    every i, card in old @cards {
      if open.lines.first_where(line => line.card == card) is some(line) {
        every margin: Margin { @cards[i].wrong_year(margin) == line.wrong_year(margin) }
      }
    }
  }

  // No answer from a row changes, and so no shift or held miss does.
  claim differ_only_in_years(old @cards, @cards)
  claim diagnosis.have_same_shifts(old @cards, @cards)
  claim every i, card in old @cards {
    held.is_held(@cards[i], @cards) == held.is_held(card, old @cards)
  }

  // Only a right year that she types lifts a bar.
  claim every i, card in old @cards {
    if card.wrong_year(@margin) is not none and @cards[i].wrong_year(@margin) is none {
      old @stage is :appraising(open) and any line in open.lines {
        line.card == card
          and line.reply is :typed(text)
          and dates.read_year(text) is some(year)
          and card.span.from - @margin.years <= year <= card.span.to + @margin.years
      }
    }
  }

  :appraising(finished) = copy @stage else return
  if not finished.is_finished() { return }

  appraisal = (@cards.map(card => card.last_appraised()).max() else 0) + 1
  @stage = :appraised(finished)
  @cards = @cards.map(card => match finished.estimate_for(card, appraisal) {
    some(estimate) => Card { ..card, estimate }
    none => card
  })

  proof diagnosis.years_move_no_shift(old @cards, @cards)
}

// `this_year` and `seed` are for any claim that has to be drawn again.
pub fn Deck.set_margin(edit self, margin: Margin, this_year: Year, seed: Int) {
  // No card changes, and so no year, answer, shift or held miss does. Nor does the closeness.
  claim self == Deck { ..old self, margin, stage: @stage }
  claim if margin == old @margin { self == old self }

  // A row only ends if it pins a card that's now barred, and a sheet never does.
  claim match old @stage {
    :studying(round) | :placing(round) => @stage
      == if round.anchors().any(card => card.is_barred(margin)) { :idle } else { old @stage }
    :relearning(was) =>
      @stage is :relearning(now) and appraiser.is_refitted(was, now, @level, this_year, margin)
    :appraising(was) =>
      @stage is :appraising(now) and appraiser.is_refitted(was, now, @level, this_year, margin)
    :idle | :marked(_) | :appraised(_) => @stage == old @stage
  }

  var rng = random.new(seed)
  @stage = match @stage {
    :studying(round) | :placing(round) if not has_current_anchors(round, @cards, margin) => :idle
    :relearning(open) => :relearning(appraiser.refit(open, @level, this_year, margin, edit rng))
    :appraising(open) => :appraising(appraiser.refit(open, @level, this_year, margin, edit rng))
    else => @stage
  }

  @margin = margin
}

spec fn with_margin(deck: Deck, margin: Margin, this_year: Year, seed: Int) -> Deck {
  var changed = deck
  changed.set_margin(margin, this_year, seed)
  changed
}

// Her anchors and notices are worked out from the cards and the margin, and from nothing else.
pub proof fn a_margin_can_be_taken_back(deck: Deck, margin: Margin, this_year: Year, seed: Int) {
  spec back = with_margin(with_margin(deck, margin, this_year, seed), deck.margin, this_year, seed)
  claim back.cards == deck.cards and back.margin == deck.margin
}

pub proof fn wrong_years_are_never_pinned(deck: Deck) {
  claim if have_distinct_ids(deck.cards) and deck.stage is :studying(round) | :placing(round) {
    every card in deck.cards {
      if card.wrong_year(deck.margin) is not none {
        not round.anchors().any(anchor => anchor.id == card.id)
      }
    }
  }
}

// The ids from here up are unused. A restored card may be from a deck whose count had got further.
fn Deck.first_free_id(self) -> Int {
  claim result >= @next_id and every card in @cards { card.id < result }

  max(@next_id, (@cards.map(card => card.id).max() else 0) + 1)
}

pub fn Deck.add(edit self, entry: Entry) {
  claim if fails { self == old self } else { @cards[..@cards.size - 1] == old @cards }
  claim if succeeds { is_made_from(@cards[@cards.size - 1], entry) }

  var names = Names(@cards)
  id = @first_free_id()
  @cards.push(names.admit(entry, id))
  @next_id = id + 1
}

// Adds the items that can be added, and gives the problem with each of the others.
pub fn Deck.add_all(edit self, items: [card_list.Item]) -> List<Problem?> {
  claim @cards[..old @cards.size] == old @cards and @stage == old @stage
  claim result.size == items.size
  claim @cards.size == old @cards.size + result.count(problem => problem is none)
  claim every i, item in items {
    if item.content is :refused(problem) { result[i] == some(problem) }
  }

  var names = Names(@cards), added = List<Card>(), problems = List<Problem?>()
  first_id = @first_free_id()
  for item in items {
    invariant every i, card in added { card.id == first_id + i }

    added.push(names.admit(item.entry(), first_id + added.size)) catch problem {
      problems.push(problem)
      continue
    }

    problems.push(none)
  }

  @next_id = first_id + added.size
  @cards += added
  problems
}

// Whether this edit gives the card's own school, which is `school`, other capitals.
spec fn respells(cards: [Card], id: Int, entry: Entry, school: Str) -> Bool {
  cards.first_where(card => card.id == id)?.school == school
    and entry.is_in_school(school)
    and tidy(entry.school) != school
}

// A card's answers and year were about its old dates, so they're only kept if those are the same.
// If another tab has removed the card, it's added again.
pub fn Deck.revise(edit self, id: Int, entry: Entry) {
  claim if fails { self == old self }
  claim if succeeds { @cards.any(card => is_made_from(card, entry)) }

  // If the card stays in its school, all of that school is spelled as she has just typed it.
  spec edited = (old @cards).first_where(card => card.id == id)
  claim if succeeds and edited is some(card) and entry.is_in_school(card.school) {
    every i, was in old @cards {
      if was.school == card.school { @cards[i].school == tidy(entry.school) }
    }
  }

  claim every i, was in old @cards {
    now = @cards[i]
    if was.id == id {
      now.id == id
        and if now.span == was.span {
          now.answers == was.answers and now.estimate == was.estimate
        } else {
          now.answers.is_empty() and now.estimate is none
        }
    } else if respells(old @cards, id, entry, was.school) {
      now == Card { ..was, school: now.school }
    } else {
      now == was
    }
  }

  // A change ends the round that has the card or one that was respelled with it, and no other.
  claim if (old @cards).any(card => card.id == id) {
    is_touched = has_in_play(old @stage, id)
      or in_play(old @stage).any(card => respells(old @cards, id, entry, card.school))
    @stage == if @cards != old @cards and is_touched { :idle } else { old @stage }
  }

  at = @cards.find_where(card => card.id == id) else return @add(entry)
  was = copy @cards[at]
  var names = Names(@cards.filter(other => other.id != id))
  names.allow_title(was.title)
  var card = names.admit(entry, id)
  if card.span == was.span {
    (card.answers, card.last_round, card.estimate) = (was.answers, was.last_round, was.estimate)
  }

  if entry.is_in_school(was.school) {
    card.school = tidy(entry.school)
    if card.school != was.school { @respell(was.school, card.school) }
  }

  if card == was { return }
  @drop_round_with(id)
  @cards[at] = card
}

fn Deck.respell(edit self, school: Str, spelling: Str) {
  claim self == Deck { ..old self, cards: @cards, stage: @stage } and @cards.size == old @cards.size
  claim @stage == if has_school_in_play(old @stage, school) { :idle } else { old @stage }
  claim every i, card in old @cards {
    @cards[i] == if card.school == school { Card { ..card, school: spelling } } else { card }
  }

  if has_school_in_play(@stage, school) { @stage = :idle }
  @cards =
    @cards.map(card => if card.school == school { Card { ..card, school: spelling } } else { card })
}

pub fn Deck.remove(edit self, id: Int) {
  claim @cards == (old @cards).filter(card => card.id != id)
  claim @stage == if has_in_play(old @stage, id) { :idle } else { old @stage }

  @drop_round_with(id)
  @cards.retain(card => card.id != id)
}

// Whether another card has this one's title, which only an older deck allows.
pub fn Deck.has_namesake(self, card: Card) -> Bool {
  title = key_of(card.title)
  @cards.any(other => other.id != card.id and key_of(other.title) == title)
}

// Puts a removed card back with its answers. It fails if its title has been taken since.
pub fn Deck.restore(edit self, card: Card, had_namesake: Bool = false) {
  claim every other in old @cards { @cards.has(other) }
  claim if succeeds { @cards.any(other => other.title == card.title) }
  claim if succeeds and not (old @cards).any(other => other.id == card.id) {
    @cards.any(other => other == Card { ..card, school: other.school })
  }

  if @cards.any(other => other.id == card.id and other.title == card.title) { return }

  var names = Names(@cards)
  if had_namesake { names.allow_title(card.title) }
  checked = names.admit(Entry.of(card), card.id)
  id = if @cards.any(other => other.id == card.id) { @first_free_id() } else { card.id }
  @cards.push(Card { ..card, id, school: checked.school })
  @next_id = max(@next_id, id + 1)
  @cards.sort_by(other => other.id)
}

// A round holds copies of its cards, so it can't go on once one of them changes.
fn Deck.drop_round_with(edit self, id: Int) {
  claim self == Deck { ..old self, stage: @stage }
  claim @stage == if has_in_play(old @stage, id) { :idle } else { old @stage }
  claim if @stage is :studying(round) | :placing(round) {
    every anchor in round.anchors() { anchor.id != id }
  }

  if @stage.cards().any(card => card.id == id) { @stage = :idle }
}

// Forgets every answer and year, and keeps the cards and the margin.
pub fn Deck.start_over(edit self) {
  claim @level == 1 and @stage == :idle and @cards.size == old @cards.size
  claim every i, card in old @cards {
    @cards[i] == Card { ..card, answers: [], last_round: 0, estimate: none }
  }

  cards = @cards.map(card => Card { ..card, answers: [], last_round: 0, estimate: none })
  self = Deck { cards, is_invented: @is_invented, margin: @margin, next_id: @next_id }
}
