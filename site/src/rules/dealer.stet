// Choosing the cards to ask, and the anchors to ask them among.
import random { Rng }
import ./card { Card, by_date }
import ./level { Level, places }
import ./round { Round }

const hand_size = 4
const most_anchors = 4

// Deals the card that's most due, and fills a row around it. The row's places are spread evenly
// over the level's reach, and each goes at random to an anchor or to another card to ask.
pub fn drill(cards: [Card], at_level: Level, round_number: Int, edit rng: Rng) -> Round {
  require cards.size >= 2
  claim every piece in result.row { cards.has(piece.card) }

  timeline = by_date(cards)
  due = urgencies(timeline, round_number)
  focus = most_urgent(due, edit rng)
  reach = level.reach(at_level, cards.size)
  targets = targets_around(focus, reach, cards.size, edit rng)

  // A small deck keeps up to half of its cards back to be anchors.
  other_anchors = cards.count(card => card.is_anchor() and card.id != timeline[focus].id)
  kept_back = min(cards.size / 2, other_anchors)
  var asked: List<Int> = [focus]
  for target in targets.first_items(min(hand_size, cards.size - kept_back) - 1) {
    free = free_places(timeline, asked)
    asked.push(free.min_by(at => cost(due[at], (at - target).abs(), reach)) else break)
  }

  rng.shuffle(edit asked)
  Round(:drill, neighbors(timeline, asked, targets.reversed()), asked.map(at => timeline[at]))
}

// Picks the anchors. A card that was missed meets the anchor that it passed again, since getting it
// right among easier neighbors would say nothing about that mistake.
fn neighbors(timeline: [Card], asked: [Int], targets: [Int]) -> List<Card> {
  claim every anchor in result { timeline.has(anchor) and anchor.is_anchor() }

  rematches =
    asked.filter_map(at => timeline.find_where(other => timeline[at].miss()?.passed == other.id))
  var taken = asked.list(), anchors = List<Card>()
  for target in (Set.of(rematches).keys() + targets).first_items(most_anchors) {
    at = best_anchor(timeline, taken, target) else break
    taken.push(at)
    anchors.push(timeline[at])
  }

  anchors
}

// How much each card needs asking. New cards wait while too many others are still unsettled, but
// otherwise come before the routine review of any anchor.
fn urgencies(timeline: [Card], round_number: Int) -> List<Int> {
  unsettled = timeline.count(card => not card.is_new() and not card.is_anchor())
  has_room = unsettled < hand_size + min(timeline.count(card => card.is_anchor()), 6)
  timeline.map(card => {
    waited = (round_number - card.last_round).clamp(1, 100)
    match card.standing() {
      :new => if has_room { 24 } else { 0 }
      :anchor if is_contested(card, timeline) => 30
      :anchor => min(waited * 3 / card.streak(), 20)
      :learning => waited * 10
      :early | :late | :doubted => waited * 15
    }
  })
}

// Whether a card has been put on the wrong side of this anchor since it was last asked. The fault
// may be with either, so the anchor gets a hearing too.
fn is_contested(anchor: Card, timeline: [Card]) -> Bool {
  timeline.any(card => card.miss()?.passed == anchor.id and card.last_round > anchor.last_round)
}

fn most_urgent(due: [Int], edit rng: Rng) -> Int {
  most = due.max()
  tied = List.filled_by(due.size, at => at).filter(at => due[at] == most)
  rng.choice(tied) else panic("the deck has cards")
}

// The row's other places, as positions on the timeline, in a random order.
fn targets_around(focus: Int, reach: Int, deck_size: Int, edit rng: Rng) -> List<Int> {
  start = (focus - rng.below(reach)).clamp(0, deck_size - reach)
  var targets = List.filled_by(places, place => start + place * (reach - 1) / (places - 1))
  _ = targets.remove(targets.find_min_by(target => (target - focus).abs()) else 0)
  rng.shuffle(edit targets)
  targets
}

fn free_places(timeline: [Card], taken: [Int]) -> List<Int> {
  List.filled_by(timeline.size, at => at).filter(at => not taken.has(at))
}

// The anchor at the target or else near it, where a long streak makes up for being a card or two
// farther.
fn best_anchor(timeline: [Card], taken: [Int], target: Int) -> Int? {
  claim if result is some(at) { 0 <= at < timeline.size and timeline[at].is_anchor() }

  anchors = free_places(timeline, taken).filter(at => timeline[at].is_anchor())
  anchors.min_by(at => (at != target, 2 * (at - target).abs() - timeline[at].streak()))
}

// Weighs how far a card is from its place against how much it needs asking. One that needn't be
// asked at all is the last resort.
fn cost(urgency: Int, distance: Int, reach: Int) -> (Bool, Int) {
  (urgency == 0, 12 * distance / max(1, reach / places) - min(urgency, 30))
}
