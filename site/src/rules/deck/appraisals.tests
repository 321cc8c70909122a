import ../examples { accept_the_rest, event, guessed, ids, known, open_sheet }

test "an appraisal replaces a row if she has tried a card, and dealing doesn't replace it" {
  var deck = Deck(cards: [event(1500), event(1600)])
  deck.deal(1)
  deck.appraise(2027, 1)
  expect deck.stage is :placing(_)

  deck = Deck(cards: [known(1500), event(1600)])
  deck.deal(1)
  deck.appraise(2027, 1)
  deck.deal(2)
  expect open_sheet(deck).cards() == [known(1500)]
  accept_the_rest(edit deck)
  deck.deal(3)
  expect deck.stage is :placing(_)
}

test "a sheet is recorded once, when every card has a year, and changes nothing but years" {
  before = Deck { cards: [known(1500), known(1600), event(1700)], level: 5, rounds: 9 }
  var deck = copy before
  deck.appraise(2027, 1)
  deck.reply(1500, :typed("1510"))
  for text in ["", "1640s"] {
    deck.reply(1600, :typed(text))
    deck.check_sheet()
    expect deck.stage is :appraising(_) and deck.cards == before.cards
  }

  deck.reply(1600, :typed("1700"))
  finished = open_sheet(deck)
  cards: List<Card> = [guessed(known(1500), 1510), guessed(known(1600), 1700), event(1700)]
  for _ in 0..2 {
    deck.check_sheet()
    expect deck == Deck { ..before, cards, stage: :appraised(finished) }
    deck.reply(1600, :typed("1600"))
  }
}

test "a false claim that she accepted is wrong at every margin, until she types that year" {
  var deck = Deck(cards: [guessed(known(1600), 1570), event(1700)])
  deck.appraise(2027, 1)
  accept_the_rest(edit deck)
  expect Margin.all.all(margin => deck.cards[0].wrong_year(margin)?.distance == 30)

  deck.appraise(2027, 2)
  deck.reply(1600, :typed("1570"))
  deck.check_sheet()
  expect Margin.all.filter(margin => deck.cards[0].is_anchor(margin)) == [:fifty]
}

test "appraisals go through all of the cards before they come back to one" (seed: u8) {
  var deck = Deck(cards: List.filled_by(18, i => known(1500 + i))), sheets = List<List<Int>>()
  for step in 0..6 {
    deck.appraise(2027, seed + step)
    asked = ids(open_sheet(deck).cards())
    for id in asked { deck.reply(id, :typed("{id}")) }
    deck.check_sheet()
    sheets.push(asked.sorted())
  }

  expect sheets[..3].flat_map(it => it).sorted() == ids(deck.cards) and sheets[3..] == sheets[..3]
}
