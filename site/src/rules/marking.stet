// Marking a finished row: how many mistakes it has, and what it says about each card.
import ./card { Answer, Card, Miss }
import ./order
import ./round { Piece }
import ./span { Span }

pub data Mark {
  piece: Piece,
  must_move: Bool,
  // An anchor that stays put wasn't asked, so it has no answer.
  answer: Answer?,
  // For a miss, a card that this one is on the wrong side of.
  passed: Card?,
}

pub fn spans(row: [Piece]) -> List<Span> { row.map(piece => piece.card.span) }

pub fn mistakes(row: [Piece]) -> Int {
  claim (result == 0) == order.is_in_order(spans(row))
  claim any stays: List<Bool> {
    order.can_stay(spans(row), stays) and order.moves(stays) == result
  }

  claim every stays: List<Bool> {
    if order.can_stay(spans(row), stays) { result <= order.moves(stays) }
  }

  order.moves(staying(row))
}

// How many anchors stay, and the total of the runs of right answers of all the cards that do.
spec fn anchors_kept(row: [Piece], stays: [Bool]) -> Int {
  if row.is_empty() or stays.is_empty() { return 0 }
  Int(stays[0] and row[0].is_pinned) + anchors_kept(row[1..], stays[1..])
}

spec fn runs_kept(row: [Piece], stays: [Bool]) -> Int {
  if row.is_empty() or stays.is_empty() { return 0 }
  (if stays[0] { row[0].card.streak() } else { 0 }) + runs_kept(row[1..], stays[1..])
}

// Whether no other way to fix the row in as few moves keeps more anchors, or as many anchors and
// longer runs.
spec fn settles_ties(row: [Piece], stays: [Bool]) -> Bool {
  every other: List<Bool> {
    if order.can_stay(spans(row), other) and order.moves(other) == order.moves(stays) {
      anchors_kept(row, other) < anchors_kept(row, stays)
        or (anchors_kept(row, other) == anchors_kept(row, stays)
          and runs_kept(row, other) <= runs_kept(row, stays))
    }
  }
}

// When it's a toss-up which card is at fault, the one that she knows less well is blamed.
fn staying(row: [Piece]) -> List<Bool> {
  claim if row.size <= round.max_cards { settles_ties(row, result) }

  trust = row.map(piece => trust_in(piece))
  prove every stays: List<Bool> {
    order.trust_kept(trust, stays) == 100 * anchors_kept(row, stays) + runs_kept(row, stays)
      and 0 <= runs_kept(row, stays) <= card.answers_kept * row.size
  }

  order.choose_staying(spans(row), trust)
}

// A pin is worth more than all the runs that a row can have.
fn trust_in(piece: Piece) -> u8 { u8(100 * Int(piece.is_pinned) + piece.card.streak()) }

pub fn mark_row(row: [Piece]) -> List<Mark> {
  claim result.size == row.size and every i, mark in result { mark.piece == row[i] }
  claim result.count(mark => mark.must_move) == mistakes(row)
  claim order.can_stay(spans(row), result.map(mark => not mark.must_move))
  claim if row.size <= round.max_cards { settles_ties(row, result.map(mark => not mark.must_move)) }

  // In a row that's in order, every card that she placed is right, and no anchor is touched.
  claim if order.is_in_order(spans(row)) {
    every mark in result {
      mark.answer == if mark.piece.is_pinned { none } else { some(Answer.right) }
    }
  }

  // A card never gets credit if it has to move, or if it's on the wrong side of an anchor.
  claim every i, mark in result {
    if mark.answer == some(Answer.right) {
      not mark.must_move
        and every j, other in row { not (other.is_pinned and are_crossed(row, i, j)) }
    }
  }

  // A card that she placed is missed if it must move or is on the wrong side of an anchor, and is
  // right otherwise. An anchor is doubted just when it must move.
  claim every i, mark in result {
    if mark.piece.is_pinned {
      mark.answer == if mark.must_move { some(Answer.doubted) } else { none }
    } else if mark.must_move or any j, other in row { other.is_pinned and are_crossed(row, i, j) } {
      mark.answer is some(:missed(_))
    } else {
      mark.answer == some(Answer.right)
    }
  }

  // The page explains every miss by the card that its mark names.
  claim every i, mark in result {
    if mark.answer is some(:missed(miss)) {
      mark.passed is some(named) and is_measured_against(named, miss, row, i)
    } else {
      mark.passed is none
    }
  }

  claim every i, mark in result {
    if mark.answer is some(:missed(miss)) {
      lists_what_it_passed(miss, row, result.map(it => not it.must_move), i)
    }
  }

  stays = staying(row)
  prove every at in 0..row.size {
    if not stays[at] {
      any j in 0..row.size { stays[j] and are_crossed(row, at, j) }
    }
  } by {
    moves_for_a_reason(row, stays, at)
  }

  List.filled_by(row.size, at => mark_card(row, stays, at))
}

// If a card that moves were in order with all those that stay, it could have stayed too.
proof fn moves_for_a_reason(row: [Piece], stays: [Bool], at: Int) {
  require order.can_stay(spans(row), stays) and 0 <= at < row.size and not stays[at]
  require every other: List<Bool> {
    if order.can_stay(spans(row), other) { order.moves(stays) <= order.moves(other) }
  }

  claim any j in 0..row.size { stays[j] and are_crossed(row, at, j) }

  // Keeping it would move fewer cards, so that can't be in order.
  prove not order.can_stay(spans(row), stays.with_item_at(at, true))
}

// "Comes after Oak, so you had it at least 30 years too early" means that she put it before Oak,
// and that Oak ended 30 years before it began.
spec fn is_measured_against(named: Card, miss: Miss, row: [Piece], at: Int) -> Bool {
  miss.passed == named.id and any j, other in row {
    other.card == named
      and if miss.direction == :early {
        at < j and miss.years == row[at].card.span.from - named.span.to > 0
      } else {
        j < at and miss.years == named.span.from - row[at].card.span.to > 0
      }
  }
}

// A miss went past just the cards that it's on the wrong side of, in its own direction, and that
// are anchors or needn't move.
spec fn lists_what_it_passed(miss: Miss, row: [Piece], stays: [Bool], at: Int) -> Bool {
  every id: Int {
    miss.went_past().has(id) == any j, other in row {
      other.card.id == id
        and (other.is_pinned or stays[j])
        and are_crossed(row, at, j)
        and (at < j) == (miss.direction == :early)
    }
  }
}

// Whether the cards at these two places are the wrong way round.
pub fn are_crossed(row: [Piece], i: Int, j: Int) -> Bool {
  require 0 <= i < row.size and 0 <= j < row.size
  claim never panics
  claim result
    == (i < j and row[i].card.span.from > row[j].card.span.to
      or j < i and row[j].card.span.from > row[i].card.span.to)

  row[max(i, j)].card.span.is_before(row[min(i, j)].card.span)
}

// Three cards that are all dropped before one anchor are a single mistake, since moving the anchor
// would fix them. They're still three misses, or a school that has slid as one would go unseen.
fn mark_card(row: [Piece], stays: [Bool], at: Int) -> Mark {
  require stays.size == row.size and 0 <= at < row.size
  claim if result.answer is some(:missed(miss)) { lists_what_it_passed(miss, row, stays, at) }
  claim if result.answer is some(:missed(miss)) {
    result.passed is some(named) and is_measured_against(named, miss, row, at)
  }

  piece = row[at]
  must_move = not stays[at]
  crossed = crossings(row, stays, at)
  if not piece.is_pinned and worst_crossing(row, crossed, at) is some(other) {
    same_way = crossed.filter(i => i != other and (at < i) == (at < other))
    miss = miss_between(piece.card, row[other].card, same_way.map(i => row[i].card.id))
    return Mark { piece, must_move, answer: Answer.missed(miss), passed: row[other].card }
  }

  answer: Answer? = if must_move { :doubted } else if piece.is_pinned { none } else { :right }
  Mark { piece, must_move, answer, passed: none }
}

// Of the anchors and the cards that stay, finds those that this card is on the wrong side of.
fn crossings(row: [Piece], stays: [Bool], at: Int) -> List<Int> {
  require stays.size == row.size and 0 <= at < row.size

  List
    .filled_by(row.size, i => i)
    .filter(i => (row[i].is_pinned or stays[i]) and are_crossed(row, at, i))
}

// Picks the farthest. Anchors come first, since they're the better evidence of where she thinks the
// card goes.
fn worst_crossing(row: [Piece], crossed: [Int], at: Int) -> Int? {
  crossed.max_by(i => (row[i].is_pinned, row[i].card.span.distance_to(row[at].card.span)))
}

// A card that was wrongly put before an older one is remembered too early.
fn miss_between(placed: Card, passed: Card, also_passed: List<Int>) -> Miss {
  direction = if passed.span.is_before(placed.span) { card.Direction.early } else { :late }
  Miss {
    direction,
    years: u32(placed.span.distance_to(passed.span)),
    passed: passed.id,
    also_passed,
  }
}

// The neighbors whose middles are the wrong way round, but which are accepted since they overlap.
pub fn swapped_overlaps(marks: [Mark]) -> List<(Card, Card)> {
  // She's only told that either order is right if the two do share a year.
  claim every pair in result {
    pair.0.span.from <= pair.1.span.to and pair.1.span.from <= pair.0.span.to
  }

  var pairs = List<(Card, Card)>()
  for i in 1..marks.size {
    (left, right) = (marks[i - 1].piece.card, marks[i].piece.card)
    if left.span.middle() > right.span.middle() and not right.span.is_before(left.span) {
      pairs.push((left, right))
    }
  }

  pairs
}

spec fn is_in_order(marks: [Mark]) -> Bool {
  every j in 0..marks.size {
    every i in 0..j { marks[i].piece.card.span.from <= marks[j].piece.card.span.to }
  }
}

// The row once each card that must move has been moved.
pub fn mended(marks: [Mark]) -> List<Mark> {
  spec staying_marks = marks.filter(mark => not mark.must_move)
  claim is_permutation(result, marks)
  claim result.filter(mark => not mark.must_move) == staying_marks
  claim if is_in_order(staying_marks) { is_in_order(result) }

  var row = marks.filter(mark => not mark.must_move)
  for at, mark in marks {
    invariant is_permutation(row, staying_marks + marks[..at].filter(it => it.must_move))
    invariant row.filter(it => not it.must_move) == staying_marks
    invariant if is_in_order(staying_marks) { is_in_order(row) }

    if mark.must_move {
      row.insert(order.place_for(row.map(it => it.piece.card.span), mark.piece.card.span), mark)
    }
  }

  row
}

pub proof fn put_right_is_in_order(row: [Piece]) {
  claim is_in_order(mended(mark_row(row)))

  if mark_row(row) returns marks {
    prove every j in 0..marks.size {
      every i in 0..j {
        if not marks[i].must_move and not marks[j].must_move {
          marks[i].piece.card.span.from <= marks[j].piece.card.span.to
        }
      }
    }

    prove is_in_order(marks.filter(mark => not mark.must_move))
  }
}
