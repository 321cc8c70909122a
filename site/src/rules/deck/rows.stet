// Dealing a row, and moving its cards.
part of deck

pub fn Deck.can_deal(self) -> Bool { @cards.size >= 2 }

// Starts the next round, unless one is already under way.
pub fn Deck.deal(edit self, seed: Int) {
  claim if @cards.size >= 2 and old @stage is :idle | :marked(_) | :appraised(_) {
    @stage is :studying(dealt) | :placing(dealt)
      and is_playable(dealt, @cards, @margin)
      and match dealt.purpose {
        :drill => fits_the_closeness(dealt, self)
        :probe(_) => is_drill_with_a_mistake(old @stage)
        :rebuild(_) => false
      }
  } else {
    self == old self
  }

  if not @can_deal() or @stage.is_under_way() { return }

  var rng = random.new(seed)
  probe = if @stage is :marked(last) {
    school_rounds.probe(@cards, last, @margin, edit rng)
  } else {
    none
  }

  round = probe else dealer.drill(@cards, @level, @rounds + 1, @margin, edit rng)
  has_strangers = @is_invented and round.hand.any(card => card.is_new())
  @stage = if has_strangers { :studying(round) } else { :placing(round) }
}

// Whether the drill was dealt for the closeness that she's at now. One that pinned nothing would
// keep close, so it has to use her anchors too.
spec fn fits_the_closeness(drill: Round, deck: Deck) -> Bool {
  reach = level.reach(deck.level, deck.cards.size)
  dealer.uses_her_anchors(drill, deck.cards, deck.margin)
    and closeness.keeps_close(drill, card.by_date(deck.cards), reach, deck.rounds + 1, deck.margin)
}

spec fn is_drill_with_a_mistake(stage: Stage) -> Bool {
  stage is :marked(checked)
    and checked.purpose == :drill
    and not order.is_in_order(marking.spans(checked.row))
}

// Starts the lesson for a school that has shifted, in place of any round that's under way.
pub fn Deck.rebuild(edit self, school: Str, seed: Int) {
  claim if school_rounds.can_rebuild(@cards, school, @margin) {
    @stage is :studying(dealt)
      and dealt.purpose == :rebuild(school)
      and is_playable(dealt, @cards, @margin)
      and held.tests_each_miss(dealt, school, @cards)
  } else {
    self == old self
  }

  if not school_rounds.can_rebuild(@cards, school, @margin) { return }

  var rng = random.new(seed)
  @stage = :studying(school_rounds.rebuild(@cards, school, @margin, edit rng))
}

// The same for the second reading of that school's notice, whose school is the rival.
pub fn Deck.rebuild_rival(edit self, school: Str, seed: Int) {
  claim if second_reading.rival_of(shifts.school_named(@cards, school), @cards) is some(rival)
      and school_rounds.can_rebuild_rival(@cards, rival, @margin) {
    @stage is :studying(dealt)
      and dealt.purpose == :rebuild(rival)
      and is_playable(dealt, @cards, @margin)
      and held.tests_each_miss(dealt, school, @cards)
  } else {
    self == old self
  }

  var rng = random.new(seed)
  @stage = :studying(school_rounds.rebuild_rival(@cards, school, @margin, edit rng) else return)
}

// Cards can only be moved while the dates are hidden, and never once the row has been checked.
spec fn only_rearranges(before: Stage, after: Stage) -> Bool {
  :placing(was) = before else return after == before
  after is :placing(now)
    and now.purpose == was.purpose
    and now.anchors() == was.anchors()
    and is_permutation(now.cards(), was.cards())
}

pub fn Deck.place(edit self, id: Int, at: Size) {
  claim only_rearranges(old @stage, @stage)

  if edit @stage is :placing(round) { round.place(id, at) }
}

pub fn Deck.hold(edit self, id: Int, at: Size) {
  claim only_rearranges(old @stage, @stage)

  if edit @stage is :placing(round) { round.hold(id, at) }
}
