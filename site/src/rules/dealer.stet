// Choosing the cards to ask, and the anchors to ask them among.
import random { Rng }
import ./card { Card, by_date, have_distinct_ids }
import ./level { Level, places }
import ./round { Round, is_playable }

const hand_size = 4
const most_anchors = 4

// Deals the card that's most due, and fills a row around it. The row's places are spread evenly
// over the level's reach, and each goes at random to an anchor or to another card to ask.
pub fn drill(cards: [Card], at_level: Level, round_number: Int, edit rng: Rng) -> Round {
  require cards.size >= 2
  claim result.purpose == :drill and is_playable(result, cards)

  timeline = by_date(cards)
  due = urgencies(timeline, round_number)
  focus = most_urgent(due, edit rng)
  reach = level.reach(at_level, cards.size)
  targets = targets_around(focus, reach, cards.size, edit rng)

  // A small deck keeps up to half of its cards back to be anchors.
  other_anchors = cards.count(card => card.is_anchor() and card.id != timeline[focus].id)
  kept_back = min(cards.size / 2, other_anchors)
  wanted = min(hand_size, cards.size - kept_back)
  var asked = to_ask(timeline, due, focus, targets.first_items(wanted - 1), reach)
  rng.shuffle(edit asked)
  pinned = neighbors(timeline, asked, targets.reversed())
  prove if other_anchors > 0 {
    any at in 0..timeline.size { at != focus and timeline[at].is_anchor() }
  }

  prove asked.size + pinned.size >= 2
  (anchors, hand) = (pinned.map(at => timeline[at]), asked.map(at => timeline[at]))
  prove if have_distinct_ids(cards) { have_distinct_ids(timeline) }
  proof different_positions_differ(timeline, pinned, asked, anchors, hand)
  prove every card in anchors + hand { cards.has(card) }
  Round(:drill, anchors, hand)
}

// Whether these are different positions on a timeline of this size.
spec fn are_positions(positions: [Int], size: Int) -> Bool {
  positions.all_distinct(at => at) and every at in positions { 0 <= at < size }
}

proof fn different_positions_differ(
  timeline: [Card],
  pinned: [Int],
  asked: [Int],
  anchors: [Card],
  hand: [Card],
) {
  require are_positions(pinned, timeline.size) and are_positions(asked, timeline.size)
  require every at in pinned { not asked.has(at) }
  require anchors.size == pinned.size and every i, at in pinned { anchors[i] == timeline[at] }
  require hand.size == asked.size and every i, at in asked { hand[i] == timeline[at] }
  claim if have_distinct_ids(timeline) { have_distinct_ids(anchors + hand) }

  prove if have_distinct_ids(timeline) { have_distinct_ids(anchors) and have_distinct_ids(hand) }
  prove if have_distinct_ids(timeline) {
    every anchor in anchors {
      every card in hand { anchor.id != card.id }
    }
  }
}

// Picks the cards to ask: the one in focus, and another for each target.
fn to_ask(timeline: [Card], due: [Int], focus: Int, targets: [Int], reach: Int) -> List<Int> {
  proved require due.size == timeline.size and 0 <= focus < timeline.size
  claim are_positions(result, timeline.size) and result.has(focus)
  claim min(2, min(targets.size + 1, timeline.size)) <= result.size <= targets.size + 1

  var asked: List<Int> = [focus]
  for done, target in targets {
    invariant are_positions(asked, timeline.size) and asked[0] == focus and asked.size == done + 1

    free = free_places(timeline, asked)
    prove if done == 0 and timeline.size >= 2 {
      free.has(if focus == 0 { 1 } else { 0 })
    }

    asked.push(free.min_by(at => cost(due[at], (at - target).abs(), reach)) else break)
  }

  asked
}

// Picks the anchors. A card that was missed meets the anchor that it passed again, since getting it
// right among easier neighbors would say nothing about that mistake.
fn neighbors(timeline: [Card], asked: [Int], targets: [Int]) -> List<Int> {
  claim are_positions(result, timeline.size) and result.size <= most_anchors
  claim every at in result { timeline[at].is_anchor() and not asked.has(at) }
  claim if result.is_empty() and not targets.is_empty() {
    every at, card in timeline { not card.is_anchor() or asked.has(at) }
  }

  rematches =
    asked.filter_map(at => timeline.find_where(other => timeline[at].miss()?.passed == other.id))
  var pinned = List<Int>()
  for done, target in (Set.of(rematches).keys() + targets).first_items(most_anchors) {
    invariant are_positions(pinned, timeline.size) and pinned.size == done
    invariant every at in pinned { timeline[at].is_anchor() and not asked.has(at) }

    pinned.push(best_anchor(timeline, asked + copy pinned, target) else break)
  }

  pinned
}

// How much each card needs asking. New cards wait while too many others are still unsettled, but
// otherwise come before the routine review of any anchor.
fn urgencies(timeline: [Card], round_number: Int) -> List<Int> {
  unsettled = timeline.count(card => not card.is_new() and not card.is_anchor())
  has_room = unsettled < hand_size + min(timeline.count(card => card.is_anchor()), 6)
  timeline.map(card => {
    waited = (round_number - card.last_round).clamp(1, 100)
    match card.standing() {
      :new => if has_room { 24 } else { 0 }
      :anchor if is_contested(card, timeline) => 30
      :anchor => min(waited * 3 / card.streak(), 20)
      :learning => waited * 10
      :early | :late | :doubted => waited * 15
    }
  })
}

// Whether a card has been put on the wrong side of this anchor since it was last asked. The fault
// may be with either, so the anchor gets a hearing too.
fn is_contested(anchor: Card, timeline: [Card]) -> Bool {
  timeline.any(card => card.miss()?.passed == anchor.id and card.last_round > anchor.last_round)
}

fn most_urgent(due: [Int], edit rng: Rng) -> Int {
  claim 0 <= result < due.size and every urgency in due { urgency <= due[result] }

  most = due.max()
  tied = List.filled_by(due.size, at => at).filter(at => due[at] == most)
  rng.choice(tied) else panic("the deck has cards")
}

// The row's other places, as positions on the timeline, in a random order.
fn targets_around(focus: Int, reach: Int, deck_size: Int, edit rng: Rng) -> List<Int> {
  claim result.size == places - 1

  start = (focus - rng.below(reach)).clamp(0, deck_size - reach)
  var targets = List.filled_by(places, place => start + place * (reach - 1) / (places - 1))
  _ = targets.remove(targets.find_min_by(target => (target - focus).abs()) else 0)
  rng.shuffle(edit targets)
  targets
}

fn free_places(timeline: [Card], taken: [Int]) -> List<Int> {
  claim every at in result { 0 <= at < timeline.size and not taken.has(at) }
  claim every at in 0..timeline.size { taken.has(at) or result.has(at) }

  List.filled_by(timeline.size, at => at).filter(at => not taken.has(at))
}

// The anchor at the target or else near it, where a long streak makes up for being a card or two
// farther.
fn best_anchor(timeline: [Card], taken: [Int], target: Int) -> Int? {
  claim if result is some(at) {
    0 <= at < timeline.size and timeline[at].is_anchor() and not taken.has(at)
  }

  claim if result is none {
    every at, card in timeline { not card.is_anchor() or taken.has(at) }
  }

  anchors = free_places(timeline, taken).filter(at => timeline[at].is_anchor())
  anchors.min_by(at => (at != target, 2 * (at - target).abs() - timeline[at].streak()))
}

// Weighs how far a card is from its place against how much it needs asking. One that needn't be
// asked at all is the last resort.
fn cost(urgency: Int, distance: Int, reach: Int) -> (Bool, Int) {
  (urgency == 0, 12 * distance / max(1, reach / places) - min(urgency, 30))
}
