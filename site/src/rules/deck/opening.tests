import ../examples { event, guessed, known, open_sheet }

test "a miss that was saved with only the card it was measured against went past just that one" {
  deck = json.decode<Deck>("""
    \{"cards":[\{"id":1,"title":"Neck","span":\{"from":1535,"to":1535},"school":"Mannerism",
    "answers":["right",\{"missed":\{"direction":"late","years":107,"passed":2}}]}]}
    """)
  miss = card.Miss { direction: :late, years: 107, passed: 2 }
  expect deck.cards.map(card => card.answers) == [[:right, :missed(miss)]]
  expect miss.went_past() == [2]
}

test "a saved round is dropped if its hand has a card whose dates have changed" {
  var deck = Deck(cards: [event(1500), event(1600)])
  deck.deal(1)
  edited = Deck { ..deck, cards: [event(1500), Card { ..event(1400), id: 1600 }] }
  opened = Deck.from_saved(json.encode(edited)) else panic("it can be read")
  expect opened.stage == :idle and opened.cards == edited.cards
}

test "a saved school is joined under its first card's spelling, and its sheet goes on" {
  fog: List<Card> = [known(1500, school: "High\u{a0}Fog"), known(1600, school: "high  fog")]
  var older = Deck(cards: fog)
  older.appraise(2027, 1)
  older.reply(1600, :typed("1590"))
  opened = Deck.from_saved(json.encode(older)) else panic("it can be read")
  expect opened.cards == [known(1500, school: "High Fog"), known(1600, school: "High Fog")]
  expect open_sheet(opened).lines == open_sheet(older).lines.map(line => {
    Line { ..line, card: Card { ..line.card, school: "High Fog" } }
  })
}

test "a saved sheet is dropped if one of its cards has changed" {
  var deck = Deck(cards: [known(1500), event(1600)])
  deck.appraise(2027, 1)
  expect Deck.from_saved(json.encode(deck)) == deck
  edited = Deck { ..deck, cards: [guessed(known(1500), 1400), event(1600)] }
  opened = Deck.from_saved(json.encode(edited)) else panic("it can be read")
  expect opened.stage == :idle and opened.cards == edited.cards
}
