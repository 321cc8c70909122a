import ../examples { accept_the_rest, event, guessed, known, open_sheet }

test "a stricter margin ends an unfinished row that pins a card which it bars, and no other" {
  cards: List<Card> = [guessed(known(1500), 1508), guessed(known(1600), 1615), event(1700)]
  round = Round(:drill, cards[..1], cards[1..])
  for (stage, ends) in [
    (Stage.studying(round), true),
    (Stage.placing(round), true),
    (Stage.marked(round), false),
  ] {
    var deck = Deck { cards, stage, level: 4 }
    deck.set_margin(:ten, 2027, 1)
    expect deck == Deck { cards, stage, level: 4, margin: :ten }
    deck.set_margin(:five, 2027, 1)
    expect deck == Deck { cards, stage: if ends { :idle } else { stage }, level: 4, margin: :five }
    expect Deck.from_saved(json.encode(deck)) == deck
  }
}

test "a year that's now wrong is claimed on the sheet, so accepting can't lift its bar" {
  cards: List<Card> = [guessed(known(1500), 1515), guessed(known(1600), 1588), known(1700)]
  var deck = Deck {
    cards,
    stage: :appraising(Sheet([
      Line { card: cards[0], claimed: 1500, reply: :accepted },
      Line { card: cards[1], claimed: 1450, reply: :typed("1605") },
      Line { card: cards[2], claimed: 1700, reply: :accepted },
    ])),
  }

  deck.set_margin(:ten, 2027, 1)
  expect open_sheet(deck).lines.map(line => (line.claimed, line.reply))
    == [(1515, :typed("")), (1588, :typed("1605")), (1700, :accepted)]
  accept_the_rest(edit deck)
  expect deck.cards.map(card => card.is_anchor(:ten)) == [false, true, true]
}

test "a false claim on the sheet is drawn again if a wider margin takes it in" (seed: u8) {
  cards: List<Card> = [known(1500), guessed(known(1600), 1570), known(1700)]
  var deck = Deck {
    cards,
    level: 8,
    stage: :appraising(Sheet([
      Line { card: cards[0], claimed: 1550, reply: :accepted },
      Line { card: cards[1], claimed: 1570, reply: :typed("16") },
      Line { card: cards[2], claimed: 1751, reply: :accepted },
    ])),
  }

  deck.set_margin(:fifty, 2027, seed)
  lines = open_sheet(deck).lines
  expect lines.map(line => line.reply) == [:typed(""), :typed("16"), :accepted]
  expect lines.all(line => (line.claimed - line.card.id).abs() is 0 | 51..=60)
  expect lines[2].claimed == 1751
}
