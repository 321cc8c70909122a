// Choosing the cards to ask, and the anchors to ask them among.
import random { Rng }
import ./card { Card, by_date }
import ./level { Level, places }
import ./round { Round }

const hand_size = 4
const most_anchors = 4

// Deals the card that's most due, and fills a row around it. The row's places are spread evenly
// over the level's reach, and each goes at random to an anchor or to another card to ask.
pub fn drill(cards: [Card], at_level: Level, round_number: Int, edit rng: Rng) -> Round {
  require cards.size >= 2
  claim every piece in result.row { cards.has(piece.card) }

  timeline = by_date(cards)
  due = urgencies(timeline, round_number)
  focus = most_urgent(due, edit rng)
  targets = targets_around(focus, level.reach(at_level, cards.size), cards.size, edit rng)

  var taken: List<Int> = [focus], anchors = List<Card>()
  for target in targets.first_items(min(most_anchors, cards.size / 2)) {
    invariant every anchor in anchors { cards.has(anchor) }

    at = best_anchor(timeline, taken, target) else break
    taken.push(at)
    anchors.push(timeline[at])
  }

  var hand: List<Card> = [timeline[focus]]
  stride = max(1, level.reach(at_level, cards.size) / places)
  for target in targets.last_items(hand_size - 1) {
    at = free_places(timeline, taken).min_by(at => cost(due[at], (at - target).abs(), stride))
      else break
    taken.push(at)
    hand.push(timeline[at])
  }

  rng.shuffle(edit hand)
  Round(:drill, anchors, hand)
}

// How much each card needs asking. New cards wait while too many others are still unsettled.
fn urgencies(timeline: [Card], round_number: Int) -> List<Int> {
  unsettled = timeline.count(card => not card.is_new() and not card.is_anchor())
  has_room = unsettled < hand_size + min(timeline.count(card => card.is_anchor()), 6)
  timeline.map(card => {
    waited = (round_number - card.last_round).clamp(1, 100)
    match card.standing() {
      :new => if has_room { 24 } else { 0 }
      :anchor => waited * 3 / card.streak()
      :learning => waited * 10
      :early | :late | :doubted => waited * 15
    }
  })
}

fn most_urgent(due: [Int], edit rng: Rng) -> Int {
  most = due.max()
  tied = List.filled_by(due.size, at => at).filter(at => due[at] == most)
  rng.choice(tied) else panic("the deck has cards")
}

// The row's other places, as positions on the timeline, in a random order.
fn targets_around(focus: Int, reach: Int, deck_size: Int, edit rng: Rng) -> List<Int> {
  start = (focus - rng.below(reach)).clamp(0, deck_size - reach)
  var targets = List.filled_by(places, place => start + place * (reach - 1) / (places - 1))
  _ = targets.remove(targets.find_min_by(target => (target - focus).abs()) else 0)
  rng.shuffle(edit targets)
  targets
}

fn free_places(timeline: [Card], taken: [Int]) -> List<Int> {
  List.filled_by(timeline.size, at => at).filter(at => not taken.has(at))
}

// The anchor nearest the target, where a long streak makes up for being a card or two farther.
fn best_anchor(timeline: [Card], taken: [Int], target: Int) -> Int? {
  claim if result is some(at) { 0 <= at < timeline.size and timeline[at].is_anchor() }

  anchors = free_places(timeline, taken).filter(at => timeline[at].is_anchor())
  anchors.min_by(at => 2 * (at - target).abs() - timeline[at].streak())
}

// Weighs how far a card is from its place against how much it needs asking. One that needn't be
// asked at all is the last resort.
fn cost(urgency: Int, distance: Int, stride: Int) -> (Bool, Int) {
  (urgency == 0, 12 * distance / stride - min(urgency, 30))
}
