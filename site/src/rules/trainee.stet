// A make-believe trainee, who plays by what she believes the dates to be.
import ./card { Card }
import ./deck { Deck }
import ./diagnosis
import ./invented

// Finishes the round that's under way, placing each card by the year that `believed` gives.
pub fn play_round(edit deck: Deck, believed: fn(Card) -> Int) {
  deck.hide_dates()
  while deck.stage is :placing(round) and round.hand.first() is some(next) {
    deck.place(
      next.id,
      likeliest_place(round.row.map(piece => believed(piece.card)), believed(next)),
    )
  }

  deck.check()
}

// The anchors may not be in the order that she believes, so she takes the place that jars least.
fn likeliest_place(row: [Int], year: Int) -> Int {
  jars = List.filled_by(row.size + 1, at => {
    row[..at].sum(other => max(0, other - year)) + row[at..].sum(other => max(0, year - other))
  })

  jars.find_min_by(it => it) else 0
}

const shifted_school = "Harbor School"
const stray_title = "Hill, Possibly"

// She has one school 70 years too early, and one picture a lifetime too late.
fn muddled(card: Card) -> Int {
  if card.school == shifted_school { return card.span.middle() - 70 }
  if card.title == stray_title { return card.span.middle() + 80 }
  card.span.middle()
}

// Orrevane as that trainee leaves it, at the first row after which the page has found just those
// two faults. Some runs of deals find them sooner than others, so several are tried.
pub fn sample() -> Deck {
  for attempt in 0..50 {
    var deck = invented.orrevane()
    for round in 0..25 {
      deck.deal(100 * attempt + round)
      play_round(edit deck, muddled)
      if round >= 15 and shows_both_faults(deck.cards) { return deck }
    }
  }

  panic("one of the runs finds both")
}

fn shows_both_faults(cards: [Card]) -> Bool {
  diagnosis.missed_as(cards, :stray).map(card => card.title) == [stray_title]
    and diagnosis.shifted_schools(cards).map(school => school.name) == [shifted_school]
    and diagnosis.school_named(cards, shifted_school).slipped(:early) >= 4
}
