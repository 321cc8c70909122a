// Choosing the cards to ask, and the anchors to ask them among.
import random { Rng }
import ./card { Card, Margin, by_date, have_distinct_ids }
import ./closeness { is_asked_near, is_due, is_pinned_near, keeps_close, leeway }
import ./level { Level, places }
import ./round { Round, is_playable }

part proofs/dealer

const hand_size = 4
const most_anchors = 4

// Whether four anchors are pinned, or else every one that isn't being asked.
pub spec fn uses_her_anchors(round: Round, cards: [Card], margin: Margin) -> Bool {
  round.row.size == 4 or every card in cards {
    if card.is_anchor(margin) {
      round.hand.has(card) or round.row.any(piece => piece.card == card)
    }
  }
}

// Deals the card that's most due, and fills a row around it. The row's places are spread evenly
// over the level's reach, and each goes at random to an anchor or to another card to ask.
pub fn drill(
  cards: [Card],
  at_level: Level,
  round_number: Int,
  margin: Margin,
  edit rng: Rng,
) -> Round {
  require cards.size >= 2
  claim result.purpose == :drill
    and is_playable(result, cards, margin)
    and uses_her_anchors(result, cards, margin)
  claim keeps_close(result, by_date(cards), level.reach(at_level, cards.size), round_number, margin)

  timeline = by_date(cards)
  deal_from(timeline, level.reach(at_level, cards.size), round_number, margin, edit rng)
}

fn deal_from(
  timeline: [Card],
  reach: Int,
  round_number: Int,
  margin: Margin,
  edit rng: Rng,
) -> Round {
  proved require timeline.size >= 2 and 1 <= reach <= timeline.size
  claim result.purpose == :drill and is_playable(result, timeline, margin)
  claim keeps_close(result, timeline, reach, round_number, margin)
  claim uses_her_anchors(result, timeline, margin)

  due = urgencies(timeline, round_number, margin)
  focus = most_urgent(due, edit rng)
  start = (focus - rng.below(reach)).clamp(0, timeline.size - reach)
  prove start <= focus < start + reach
  targets = targets_from(start, reach, focus, edit rng)

  // A small deck keeps up to half of its cards back to be anchors.
  other_anchors = timeline.count(card => card.is_anchor(margin) and card.id != timeline[focus].id)
  kept_back = min(timeline.size / 2, other_anchors)
  wanted = min(hand_size, timeline.size - kept_back)
  asked = to_ask(timeline, due, focus, targets.first_items(wanted - 1), reach, edit rng)
  pinned = neighbors(timeline, asked, targets.reversed(), margin)
  prove if other_anchors > 0 {
    any at in 0..timeline.size { at != focus and timeline[at].is_anchor(margin) }
  }

  round = round_at(timeline, asked, pinned, margin)
  prove every at in asked {
    is_asked_near(timeline[at], start, reach, round.hand, timeline, round_number)
  }

  prove every at in pinned {
    is_pinned_near(timeline[at], start, reach, round, timeline, margin)
  } by {
    pinned_near(at, asked, pinned, start, reach, round, timeline, margin)
  }

  round
}

// Makes a drill of the cards at these positions.
fn round_at(timeline: [Card], asked: [Int], pinned: [Int], margin: Margin) -> Round {
  proved require are_positions(asked, timeline.size) and are_positions(pinned, timeline.size)
  proved require every at in pinned { timeline[at].is_anchor(margin) and not asked.has(at) }
  proved require asked.size >= 1 and 2 <= asked.size + pinned.size <= places
  claim result.purpose == :drill and is_playable(result, timeline, margin)
  claim result.row.size == pinned.size
  claim every at in asked { result.hand.has(timeline[at]) }
  claim every at in pinned { result.row.any(piece => piece.card == timeline[at]) }
  claim every card in result.hand {
    any at in asked { timeline[at] == card }
  }

  claim every piece in result.row {
    any at in pinned { timeline[at] == piece.card }
  }

  (anchors, hand) = (pinned.map(at => timeline[at]), asked.map(at => timeline[at]))
  proof different_positions_differ(timeline, pinned, asked, anchors, hand)
  Round(:drill, anchors, hand)
}

// Picks the cards to ask: the one in focus, and another for each target.
fn to_ask(
  timeline: [Card],
  due: [Int],
  focus: Int,
  targets: [Int],
  reach: Int,
  edit rng: Rng,
) -> List<Int> {
  proved require due.size == timeline.size and 0 <= focus < timeline.size
  proved require every urgency in due { urgency >= 0 }
  proved require every target in targets { 0 <= target < timeline.size }
  claim are_positions(result, timeline.size) and result.has(focus)
  claim min(2, min(targets.size + 1, timeline.size)) <= result.size <= targets.size + 1
  claim every at in result {
    at == focus or any target in targets { is_nearest_due(at, target, due, result, reach) }
  }

  var asked: List<Int> = [focus]
  for done, target in targets {
    invariant are_positions(asked, timeline.size) and asked[0] == focus and asked.size == done + 1

    // A card that was nearest to its target stays so as others are taken.
    invariant every i in 1..asked.size {
      is_nearest_due(asked[i], targets[i - 1], due, asked, reach)
    }

    free = free_places(timeline, asked)
    best = free.min_by(at => cost(due[at], (at - target).abs(), reach)) else break
    prove every other in free {
      if due[other] > 0 {
        (best - target).abs() <= (other - target).abs() + leeway(reach)
      }
    } by {
      urgency_buys_little(
        due[best],
        (best - target).abs(),
        due[other],
        (other - target).abs(),
        reach,
      )
    }

    asked.push(best)
  }

  spec picked = asked
  prove every at in picked {
    at == focus or any target in targets { is_nearest_due(at, target, due, picked, reach) }
  }

  rng.shuffle(edit asked)
  asked
}

// Picks the anchors. A card that was missed meets the anchor that it passed again, since getting it
// right among easier neighbors would say nothing about that mistake.
fn neighbors(timeline: [Card], asked: [Int], targets: [Int], margin: Margin) -> List<Int> {
  proved require every at in asked { 0 <= at < timeline.size }
  proved require every target in targets { 0 <= target < timeline.size }
  claim are_positions(result, timeline.size) and result.size <= most_anchors
  claim every at in result { timeline[at].is_anchor(margin) and not asked.has(at) }
  claim if result.size < min(most_anchors, targets.size) {
    every at, card in timeline {
      not card.is_anchor(margin) or asked.has(at) or result.has(at)
    }
  }

  claim every at in result {
    any target in 0..timeline.size {
      (targets.has(target) or is_rematch(target, timeline, asked))
        and is_nearest_anchor(at, target, timeline, asked + result, margin)
    }
  }

  rematches =
    asked.filter_map(at => timeline.find_where(other => timeline[at].miss()?.passed == other.id))
  aims = Set.of(rematches).keys() + targets
  prove every target in aims {
    0 <= target < timeline.size and (targets.has(target) or is_rematch(target, timeline, asked))
  }

  var pinned = List<Int>()
  for target in aims.first_items(most_anchors) {
    pinned.push(best_anchor(timeline, asked + copy pinned, target, margin) else break)
  }

  pinned
}

// How much each card needs asking. New cards wait while too many others are still unsettled, but
// otherwise come before the routine review of any anchor. A row can't mend a wrong year, so a card
// that's barred by one counts as an anchor here.
fn urgencies(timeline: [Card], round_number: Int, margin: Margin) -> List<Int> {
  claim result.size == timeline.size
  claim every at, card in timeline { result[at] >= Int(is_due(card, timeline, round_number)) }

  unsettled = timeline.count(card => not card.is_new() and not card.is_settled())
  has_room = unsettled < hand_size + min(timeline.count(card => card.is_settled()), 6)
  timeline.map(card => {
    waited = (round_number - card.last_round).clamp(1, 100)
    match card.standing(margin) {
      :new => if has_room { 24 } else { 0 }
      :anchor | :barred if is_contested(card, timeline) => 30
      :anchor | :barred => min(waited * 3 / card.streak(), 20)
      :learning => waited * 10
      :early | :late | :doubted => waited * 15
    }
  })
}

// Whether a card that was put on the wrong side of this anchor has been asked more lately than it,
// and is still missed. The fault may be with either, so the anchor gets a hearing too.
fn is_contested(anchor: Card, timeline: [Card]) -> Bool {
  timeline.any(card => card.miss()?.passed == anchor.id and card.last_round > anchor.last_round)
}

fn most_urgent(due: [Int], edit rng: Rng) -> Int {
  claim 0 <= result < due.size and every urgency in due { urgency <= due[result] }

  most = due.max()
  tied = List.filled_by(due.size, at => at).filter(at => due[at] == most)
  rng.choice(tied) else panic("the deck has cards")
}

// The row's other places, as positions on the timeline, in a random order.
fn targets_from(start: Int, reach: Int, focus: Int, edit rng: Rng) -> List<Int> {
  proved require reach >= 1
  claim result.size == places - 1 and every target in result { start <= target < start + reach }

  var targets = List.filled_by(places, place => start + place * (reach - 1) / (places - 1))
  _ = targets.remove(targets.find_min_by(target => (target - focus).abs()) else 0)
  rng.shuffle(edit targets)
  targets
}

fn free_places(timeline: [Card], taken: [Int]) -> List<Int> {
  claim every at in result { 0 <= at < timeline.size and not taken.has(at) }
  claim every at in 0..timeline.size { taken.has(at) or result.has(at) }

  List.filled_by(timeline.size, at => at).filter(at => not taken.has(at))
}

// The anchor at the target or else near it, where a long streak makes up for being a card or two
// farther.
fn best_anchor(timeline: [Card], taken: [Int], target: Int, margin: Margin) -> Int? {
  claim if result is some(at) {
    0 <= at < timeline.size and timeline[at].is_anchor(margin) and not taken.has(at)
  }

  claim if result is some(at) { is_nearest_anchor(at, target, timeline, taken, margin) }
  claim if result is none {
    every at, card in timeline { not card.is_anchor(margin) or taken.has(at) }
  }

  anchors = free_places(timeline, taken).filter(at => timeline[at].is_anchor(margin))
  anchors.min_by(at => (at != target, 2 * (at - target).abs() - timeline[at].streak()))
}

// Weighs how far a card is from its place against how much it needs asking. One that needn't be
// asked at all is the last resort.
fn cost(urgency: Int, distance: Int, reach: Int) -> (Bool, Int) {
  (urgency == 0, 12 * distance / max(1, reach / places) - min(urgency, 30))
}
