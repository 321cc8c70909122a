// The dealer picks positions on the timeline. These carry what's known of them over to the cards.
part of dealer

// Whether these are different positions on a timeline of this size.
spec fn are_positions(positions: [Int], size: Int) -> Bool {
  positions.all_distinct(at => at) and every at in positions { 0 <= at < size }
}

spec fn is_nearest_due(at: Int, target: Int, due: [Int], taken: [Int], reach: Int) -> Bool {
  every other, urgency in due {
    if urgency > 0 and not taken.has(other) {
      (at - target).abs() <= (other - target).abs() + leeway(reach)
    }
  }
}

spec fn is_nearest_anchor(
  at: Int,
  target: Int,
  timeline: [Card],
  taken: [Int],
  margin: Margin,
) -> Bool {
  every other, card in timeline {
    if card.is_anchor(margin) and not taken.has(other) {
      (at - target).abs() <= (other - target).abs() + 2
    }
  }
}

spec fn is_rematch(target: Int, timeline: [Card], asked: [Int]) -> Bool {
  any at in asked {
    0 <= at < timeline.size
      and 0 <= target < timeline.size
      and timeline[at].miss()?.passed == timeline[target].id
  }
}

proof fn different_positions_differ(
  timeline: [Card],
  pinned: [Int],
  asked: [Int],
  anchors: [Card],
  hand: [Card],
) {
  require are_positions(pinned, timeline.size) and are_positions(asked, timeline.size)
  require every at in pinned { not asked.has(at) }
  require anchors.size == pinned.size and every i, at in pinned { anchors[i] == timeline[at] }
  require hand.size == asked.size and every i, at in asked { hand[i] == timeline[at] }
  claim if have_distinct_ids(timeline) { have_distinct_ids(anchors + hand) }
}

proof fn urgency_buys_little(
  urgency: Int,
  distance: Size,
  other_urgency: Int,
  other_distance: Size,
  reach: Int,
) {
  require urgency >= 0 and other_urgency > 0
  claim if cost(urgency, distance, reach) <= cost(other_urgency, other_distance, reach) {
    distance <= other_distance + leeway(reach)
  }

  // Urgency takes at most 30 off a cost, and a step of distance adds 12.
  step = max(1, reach / places)
  prove if 12 * distance / step < 12 * other_distance / step + 30 {
    12 * (distance - other_distance) < 30 * step
  }
}

proof fn pinned_near(
  at: Int,
  asked: [Int],
  pinned: [Int],
  start: Int,
  reach: Int,
  round: Round,
  timeline: [Card],
  margin: Margin,
) {
  require 0 <= at < timeline.size
  require every i in asked { 0 <= i < timeline.size and round.hand.has(timeline[i]) }
  require every i in pinned {
    0 <= i < timeline.size and round.row.any(piece => piece.card == timeline[i])
  }

  require any target in 0..timeline.size {
    (start <= target < start + reach or is_rematch(target, timeline, asked))
      and is_nearest_anchor(at, target, timeline, asked + pinned, margin)
  }

  claim is_pinned_near(timeline[at], start, reach, round, timeline, margin)
}
