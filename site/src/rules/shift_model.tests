// A slow model of the rule for shifts, written from README.md. It remembers the rows themselves,
// and so doesn't rely on what a miss says that it went past.
import random { Rng }
import ./card { Card, Direction }
import ./diagnosis
import ./examples { event }
import ./marking { Mark }
import ./round { Piece }
import ./span

const school_names: List<Text> = ["Fog", "Fog", "Tin", ""]

data Finding { school: Text, direction: Direction, misses: Int, years: Int }

// A card's place in the row that gave it its latest answer.
data Answered { marks: List<Mark>, at: Int }

fn went_past(answered: Answered, direction: Direction) -> List<Int> {
  mark = answered.marks[answered.at]
  :missed(miss) = (mark.answer else return []) else return []
  if miss.direction != direction { return [] }

  var ids = List<Int>()
  for i, other in answered.marks {
    (own, theirs) = (mark.piece.card.span, other.piece.card.span)
    is_wrong_side = match direction {
      :early => answered.at < i and theirs.to < own.from
      :late => i < answered.at and own.to < theirs.from
    }

    if is_wrong_side and (other.piece.is_pinned or not other.must_move) {
      ids.push(other.piece.card.id)
    }
  }

  ids
}

fn finding(
  cards: [Card],
  latest: Map<Int, Answered>,
  school: Str,
  direction: Direction,
) -> Finding? {
  members = cards.filter(card => card.school == school)
  outside = cards.filter(card => card.school != school)
  var years = List<Int>(), against = 0, passed_by_any = Set<Int>()
  for card in members {
    answered = latest.get(card.id) else continue
    miss = card.miss() else continue
    still_there = outside.filter(other => match miss.direction {
      :early => other.span.to < card.span.from
      :late => other.span.from > card.span.to
    })

    passed = went_past(answered, miss.direction).filter(id => still_there.any(it => it.id == id))
    if passed.is_empty() { continue }

    if miss.direction == direction {
      years.push(miss.years)
      for id in passed { _ = passed_by_any.add(id) }
    } else {
      against += 1
    }
  }

  is_enough = years.size >= 3 or (years.size == 2 and members.size == 2)
  is_most = 2 * years.size > members.count(card => not card.answers.is_empty())
  if not (is_enough and is_most and years.size >= 3 * against and passed_by_any.size >= 2) {
    return none
  }

  Finding { school, direction, misses: years.size, years: years.sorted()[(years.size - 1) / 2] }
}

fn expected(cards: [Card], latest: Map<Int, Answered>) -> List<Finding> {
  var findings = List<Finding>()
  for school in ["Fog", "Tin"] {
    findings += Direction.all.filter_map(direction => finding(cards, latest, school, direction))
  }

  findings
}

fn reported(cards: [Card]) -> List<Finding> {
  diagnosis.shifted_schools(cards).sorted_by(school => copy school.name).filter_map(school => {
    shift = try school.shift
    Finding {
      school: school.name,
      direction: shift.direction,
      misses: shift.misses,
      years: shift.years,
    }
  })
}

// The years are close together, so that ties and overlaps are common.
fn draw_card(id: Int, edit rng: Rng) -> Card {
  from = 1500 + rng.below(20)
  Card {
    ..event(from, school: school_names[rng.below(4)], answers: List.filled(rng.below(3), :right)),
    id,
    span: span.Span { from, to: from + rng.below(3) },
  }
}

// Cards are put anywhere, but often together at one end, since that's what makes a shift.
fn draw_row(cards: [Card], edit rng: Rng) -> List<Piece> {
  dealt = card.by_date(rng.sample(cards, min(cards.size, 2 + rng.below(7))))
  var row =
    dealt.filter(card => card.is_anchor(:twenty)).map(card => Piece { card, is_pinned: true })
  habit = rng.below(3)
  for card in dealt.filter(card => not card.is_anchor(:twenty)) {
    at = [0, row.size, rng.below(row.size + 1)][habit]
    row.insert(at, Piece { card, is_pinned: false })
  }

  row
}

test "after any rows, edits and removals, the shifts are those that the rule gives" {
  set_time_limit(120s)

  var shifts = 0
  for seed in 0..1500 {
    var rng = random.new(seed), cards = List<Card>(), latest = Map<Int, Answered>()
    for id in 0..4 + rng.below(7) { cards.push(draw_card(id, edit rng)) }
    for step in 0..6 {
      at = rng.below(cards.size)
      match rng.below(7) {
        0 => cards[at].school = school_names[rng.below(4)]
        1 if cards.size > 2 => _ = cards.remove(at)
        2 => cards[at] = Card { ..cards[at], span: draw_card(0, edit rng).span, answers: [] }
        else => {
          marks = marking.mark_row(draw_row(cards, edit rng))
          for edit card in cards {
            place = marks.find_where(mark => mark.piece.card.id == card.id) else continue
            card.record(marks[place].answer else continue, step)
            latest[card.id] = Answered { marks, at: place }
          }
        }
      }

      findings = expected(cards, latest)
      expect (seed, step, reported(cards)) == (seed, step, findings)
      shifts += findings.size
    }
  }

  expect shifts >= 200
}
