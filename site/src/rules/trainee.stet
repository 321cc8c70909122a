// A make-believe trainee, who plays by what she believes the dates to be.
import ./card { Card }
import ./deck { Deck }
import ./invented

// Finishes the round that's under way, placing each card by the year that `believed` gives.
pub fn play_round(edit deck: Deck, believed: fn(Card) -> Int) {
  deck.hide_dates()
  while deck.stage is :placing(round) and round.hand.first() is some(next) {
    deck.place(
      next.id,
      likeliest_place(round.row.map(piece => believed(piece.card)), believed(next)),
    )
  }

  deck.check()
}

// The anchors may not be in the order that she believes, so she takes the place that jars least.
fn likeliest_place(row: [Int], year: Int) -> Int {
  jars = List.filled_by(row.size + 1, at => {
    row[..at].sum(other => max(0, other - year)) + row[at..].sum(other => max(0, year - other))
  })

  jars.find_min_by(it => it) else 0
}

// She has one school 70 years too early, and one picture a lifetime too late.
fn muddled(card: Card) -> Int {
  if card.school == "Harbor School" { return card.span.middle() - 70 }
  if card.title == "Hill, Possibly" { return card.span.middle() + 80 }
  card.span.middle()
}

// Orrevane as that trainee leaves it. These deals were picked because they end with just her two
// faults showing, which a test checks.
pub fn sample() -> Deck {
  var deck = invented.orrevane()
  for seed in 1300..1319 {
    deck.deal(seed)
    play_round(edit deck, muddled)
  }

  deck
}
