// What the proofs about rebuilds need to say of the questions that a round is made from.
part of school_rounds

spec fn is_in(card: Card, question: Question) -> Bool {
  question.card == card or question.tester == card
}

spec fn has_all_of(cards: [Card], question: Question) -> Bool {
  cards.has(question.card) and if question.tester is some(tester) { cards.has(tester) }
}

// It asks one of the school's cards that isn't settled, with a card that tests it if it's held.
spec fn is_worth_asking(question: Question, name: Str, cards: [Card]) -> Bool {
  has_all_of(cards, question)
    and question.card.school == name
    and not question.card.is_settled()
    and match question.tester {
      some(tester) => held.is_tested_by(question.card, tester, cards)
      none => not held.is_held(question.card, cards)
    }
}

// Whether these questions from the deck are sure to give a card to ask, and to leave an anchor to
// pin.
spec fn can_be_dealt(questions: [Question], cards: [Card], name: Str, margin: Margin) -> Bool {
  cards.any(card => card.is_anchor(margin))
    and questions.size > 0
    and not is_outside_anchor(questions[0].card, name, margin)
    and (every question in questions { has_all_of(cards, question) })
    and (cards.any(card => is_outside_anchor(card, name, margin)) or every question in questions {
      not question.card.is_anchor(margin)
        and if question.tester is some(tester) { not tester.is_anchor(margin) }
    })
}

// Whether these are all of her anchors from outside the school, or all of its own if there are
// none.
spec fn may_be_pinned(posts: [Card], cards: [Card], name: Str, margin: Margin) -> Bool {
  outside = cards.count(card => card.is_anchor(margin) and card.school != name)
  posts.size == (if outside > 0 { outside } else { cards.count(card => card.is_anchor(margin)) })
    and (every card in posts {
      cards.has(card) and card.is_anchor(margin) and if outside > 0 { card.school != name }
    })
    and (every card in cards {
      if is_outside_anchor(card, name, margin) { posts.has(card) }
    })
    and if have_distinct_ids(cards) { have_distinct_ids(posts) }
}

// Whether each card was chosen with all of a question that it's in.
spec fn came_whole(chosen: [Card], questions: [Question]) -> Bool {
  every card in chosen {
    any question in questions { is_in(card, question) and has_all_of(chosen, question) }
  }
}

// Whether the card is pinned if it's an anchor from outside the school, and asked if it isn't.
spec fn is_dealt(card: Card, round: Round, name: Str, margin: Margin) -> Bool {
  if is_outside_anchor(card, name, margin) {
    round.row.any(piece => piece.card == card)
  } else {
    round.hand.has(card)
  }
}

// Whether each card that's asked was dealt with all of a question that it's in.
spec fn has_whole_questions(
  round: Round,
  questions: [Question],
  name: Str,
  margin: Margin,
) -> Bool {
  every card in round.hand {
    any question in questions {
      is_in(card, question)
        and is_dealt(question.card, round, name, margin)
        and if question.tester is some(tester) { is_dealt(tester, round, name, margin) }
    }
  }
}

// The chosen cards divide into anchors that have to be pinned, and a hand that has none of the
// `posts`. That's what `among` needs, to deal no card twice.
proof fn chosen_divide(
  chosen: [Card],
  needed: [Card],
  hand: [Card],
  posts: [Card],
  questions: [Question],
  cards: [Card],
  name: Str,
  margin: Margin,
) {
  require can_be_dealt(questions, cards, name, margin) and may_be_pinned(posts, cards, name, margin)
  require chosen.all_distinct(card => card) and came_whole(chosen, questions)
  require needed == chosen.filter(card => is_outside_anchor(card, name, margin))
  require hand == chosen.filter(card => not is_outside_anchor(card, name, margin))
  claim hand.size + needed.size == chosen.size
  claim every card in needed { posts.has(card) }
  claim every card in hand { cards.has(card) and not posts.has(card) }
  claim if have_distinct_ids(cards) { are_apart(posts, hand) and have_distinct_ids(needed) }

  prove every card in chosen { cards.has(card) }
  prove every card in hand { cards.has(card) and not posts.has(card) }
  prove if have_distinct_ids(cards) { have_distinct_ids(chosen) }
}

// Every chosen card is pinned or asked, so the questions that were chosen whole are dealt whole.
proof fn dealt_whole(
  chosen: [Card],
  needed: [Card],
  questions: [Question],
  round: Round,
  name: Str,
  margin: Margin,
) {
  require came_whole(chosen, questions)
  require needed == chosen.filter(card => is_outside_anchor(card, name, margin))
  require is_permutation(
    round.hand,
    chosen.filter(card => not is_outside_anchor(card, name, margin)),
  )
  require every card in needed { round.row.any(piece => piece.card == card) }
  claim has_whole_questions(round, questions, name, margin)
}
