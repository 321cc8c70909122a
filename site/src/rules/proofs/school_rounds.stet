// What the proofs about rebuilds need to say of the groups that a round is made from.
part of school_rounds

// One of the school's cards that isn't settled, and then a card that tests it if it's held.
spec fn is_group(group: [Card], name: Str, cards: [Card]) -> Bool {
  1 <= group.size <= 2
    and (every card in group { cards.has(card) })
    and group[0].school == name
    and not group[0].is_settled()
    and if group.size == 1 {
      not held.is_held(group[0], cards)
    } else {
      held.is_tested_by(group[0], group[1], cards)
    }
}

// Whether the card is pinned if it's an anchor from outside the school, and asked if it isn't.
spec fn is_dealt(card: Card, round: Round, name: Str, margin: Margin) -> Bool {
  if is_outside_anchor(card, name, margin) {
    round.row.any(piece => piece.card == card)
  } else {
    round.hand.has(card)
  }
}

// Whether each card that's asked came with all of a group that it's in.
spec fn has_whole_groups(round: Round, groups: [List<Card>], name: Str, margin: Margin) -> Bool {
  every card in round.hand {
    any group in groups {
      group.has(card) and every mate in group { is_dealt(mate, round, name, margin) }
    }
  }
}

spec fn came_whole(chosen: [Card], groups: [List<Card>]) -> Bool {
  every card in chosen {
    any group in groups {
      group.has(card) and every mate in group { chosen.has(mate) }
    }
  }
}

proof fn dealt_whole(
  chosen: [Card],
  groups: [List<Card>],
  round: Round,
  name: Str,
  margin: Margin,
) {
  require came_whole(chosen, groups)
    and every card in chosen { is_dealt(card, round, name, margin) }
  require every card in round.hand { chosen.has(card) }
  claim has_whole_groups(round, groups, name, margin)
}

proof fn chosen_are_apart(cards: [Card], chosen: [Card], posts: [Card], name: Str, margin: Margin) {
  require chosen.all_distinct(card => card) and every card in chosen { cards.has(card) }
  require every card in posts {
    cards.has(card) and (is_outside_anchor(card, name, margin) or not chosen.has(card))
  }

  claim if have_distinct_ids(cards) and have_distinct_ids(posts) {
    are_apart(posts, chosen.filter(card => not is_outside_anchor(card, name, margin)))
      and have_distinct_ids(chosen.filter(card => is_outside_anchor(card, name, margin)))
  }

  prove if have_distinct_ids(cards) { have_distinct_ids(chosen) }
}
