// What it means for a drill to fit its closeness. The dealer's claims are stated in these terms.
import ./card { Card, Margin }
import ./round { Round }

// Whether there's a stretch of `reach` consecutive cards that the whole row was dealt for.
pub spec fn keeps_close(
  round: Round,
  timeline: [Card],
  reach: Int,
  round_number: Int,
  margin: Margin,
) -> Bool {
  any start in 0..=timeline.size - reach {
    (every card in round.hand {
      is_asked_near(card, start, reach, round.hand, timeline, round_number)
    })
      and every piece in round.row {
        is_pinned_near(piece.card, start, reach, round, timeline, margin)
      }
  }
}

// Whether the stretch has a place for this card, with no due card that was left out much nearer.
pub spec fn is_asked_near(
  card: Card,
  start: Int,
  reach: Int,
  hand: [Card],
  timeline: [Card],
  round_number: Int,
) -> Bool {
  any at in 0..timeline.size {
    timeline[at] == card and any target in start..start + reach {
      every other, left_out in timeline {
        if is_due(left_out, timeline, round_number) and not hand.has(left_out) {
          (at - target).abs() <= (other - target).abs() + leeway(reach)
        }
      }
    }
  }
}

// The same for an anchor, whose place may instead be that of a card which one in the hand was
// missed against.
pub spec fn is_pinned_near(
  card: Card,
  start: Int,
  reach: Int,
  round: Round,
  timeline: [Card],
  margin: Margin,
) -> Bool {
  any at in 0..timeline.size {
    timeline[at] == card and any target in 0..timeline.size {
      (start <= target < start + reach
          or round.hand.any(asked => asked.miss()?.passed == timeline[target].id))
        and every other, left_out in timeline {
          if left_out.is_anchor(margin)
              and not round.hand.has(left_out)
              and not round.row.any(piece => piece.card == left_out) {
            (at - target).abs() <= (other - target).abs() + 2
          }
        }
    }
  }
}

// How many cards farther off one may be taken because it's more due.
pub spec fn leeway(reach: Int) -> Int { max(2, reach / 3) }

// A card that she has tried can be asked unless it just was, and a new one while few are unsettled.
pub spec fn is_due(card: Card, timeline: [Card], round_number: Int) -> Bool {
  if card.is_new() {
    timeline.count(it => not it.is_new() and not it.is_settled())
      < 4 + min(timeline.count(it => it.is_settled()), 6)
  } else {
    card.last_round < round_number - 1
  }
}
