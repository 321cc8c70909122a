// When a row is in order, and the fewest cards that have to move if it isn't.
import ./span { Span }

// Overlapping doesn't carry over from one pair to the next, so it's not enough to compare
// neighbors: in [1550, 1400–1600, 1450] each pair of neighbors overlaps, and the row is wrong.
pub spec fn is_in_order(row: [Span]) -> Bool {
  every j in 0..row.size {
    every i in 0..j { row[i].from <= row[j].to }
  }
}

// Two cards are accepted either way round exactly when their dates share a year.
pub proof fn overlaps_go_either_way(a: Span, b: Span) {
  claim (is_in_order([a, b]) and is_in_order([b, a]))
    == any year in a.from..=a.to { b.from <= year <= b.to }
}

// Whether the cards that `stays` marks are in order among themselves.
pub spec fn can_stay(row: [Span], stays: [Bool]) -> Bool {
  stays.size == row.size and every j in 0..row.size {
    every i in 0..j {
      if stays[i] and stays[j] { row[i].from <= row[j].to }
    }
  }
}

// The total trust of the cards that stay.
pub spec fn trust_kept(trust: [u8], stays: [Bool]) -> Int {
  if trust.is_empty() or stays.is_empty() { return 0 }
  (if stays[0] { Int(trust[0]) } else { 0 }) + trust_kept(trust[1..], stays[1..])
}

// Marks the cards that stay where they are, so that as few as possible move. Where several choices
// move equally few, it keeps the cards that have the most `trust`.
pub fn choose_staying(row: [Span], trust: [u8]) -> List<Bool> {
  require trust.size == row.size
  claim can_stay(row, result)
  claim (moves(result) == 0) == is_in_order(row)
  claim every other: List<Bool> {
    if can_stay(row, other) { moves(result) <= moves(other) }
  }

  claim every other: List<Bool> {
    if can_stay(row, other) and moves(other) == moves(result) {
      trust_kept(trust, other) <= trust_kept(trust, result)
    }
  }

  spec every_card = row.map(_ => true)
  prove moves(every_card) == 0 and (is_in_order(row) == all_reach(row, every_card, earliest_floor))
  best_from(row, trust, earliest_floor).stays
}

pub fn moves(stays: [Bool]) -> Int { stays.count(it => not it) }

const earliest_floor = Int.min_value()

data Choice { stays: List<Bool>, trust: Int }

spec fn all_reach(row: [Span], stays: [Bool], floor: Int) -> Bool {
  can_stay(row, stays) and every i in 0..row.size {
    if stays[i] { floor <= row[i].to }
  }
}

spec fn is_as_good(choice: Choice, other: [Bool], trust: [u8]) -> Bool {
  moves(choice.stays) < moves(other)
    or (moves(choice.stays) == moves(other) and choice.trust >= trust_kept(trust, other))
}

// Tries the first card both ways, which is quick enough for the nine cards that a row can have.
// `floor` is the latest start among the cards that were kept to the left of `row`.
fn best_from(row: [Span], trust: [u8], floor: Int) -> Choice {
  require trust.size == row.size
  claim all_reach(row, result.stays, floor)
  claim result.trust == trust_kept(trust, result.stays)
  claim every other: List<Bool> {
    if all_reach(row, other, floor) { is_as_good(result, other, trust) }
  }

  first = row.first() else return Choice { stays: [], trust: 0 }
  without = best_from(row[1..], trust[1..], floor)
  moved = Choice { stays: [false] + without.stays, trust: without.trust }
  prove every other: List<Bool> {
    if all_reach(row, other, floor) and not other[0] { is_as_good(moved, other, trust) }
  } by {
    drop_first(row, other, floor)
  }

  if first.to < floor { return moved }

  rest = best_from(row[1..], trust[1..], max(floor, first.from))
  kept = Choice { stays: [true] + rest.stays, trust: rest.trust + trust[0] }
  prove every other: List<Bool> {
    if all_reach(row, other, floor) and other[0] { is_as_good(kept, other, trust) }
  } by {
    drop_first(row, other, floor)
  }

  if (moves(moved.stays), -moved.trust) < (moves(kept.stays), -kept.trust) { moved } else { kept }
}

// A choice for a whole row is one for its first card, followed by one for the rest.
proof fn drop_first(row: [Span], stays: [Bool], floor: Int) {
  require row.size > 0 and all_reach(row, stays, floor)
  claim all_reach(row[1..], stays[1..], if stays[0] { max(floor, row[0].from) } else { floor })
  claim moves(stays) == moves(stays[1..]) + Int(not stays[0])
}

// Where a card can be put so that an ordered row stays in order. There's always such a place, so
// each card that doesn't stay costs just one move.
pub fn place_for(row: [Span], span: Span) -> Int {
  claim 0 <= result <= row.size
  claim if is_in_order(row) { is_in_order(row[..result] + [span] + row[result..]) }

  row.find_where(other => other.from > span.from) else row.size
}
