import ../examples { accept_the_rest, entry, event, guessed, ids, known }

test "an entry is tidied, and joins a school however that's capitalized" {
  var deck = Deck()
  deck.add(entry(" Olympia ", "1863", school: "Realism "))
  deck.add(entry("The Gleaners", "1850s", school: "realism"))
  expect deck.cards.map(card => Entry.of(card)) == [
    entry("Olympia", "1863", school: "Realism"),
    entry("The Gleaners", "1850–1859", school: "Realism"),
  ]
}

test "an entry needs its own title, and dates that can be read" {
  var deck = Deck()
  deck.add(entry("é".repeat(80), "1863"))
  expect deck.add(entry(" ", "1863")) fails :no_title
  expect deck.add(entry("é".repeat(81), "1863")) fails :long_title
  expect deck.add(entry("É".repeat(80), "1900")) fails :repeated_title
  expect deck.add(entry("Olympia", "1863?")) fails :bad_dates
}

test "new dates cost a card its answers, and a new title doesn't" {
  var deck = Deck(cards: [known(1500)])
  deck.revise(1500, entry("Renamed", "1500"))
  expect deck.cards[0].title == "Renamed" and deck.cards[0].is_anchor(:twenty)
  deck.revise(1500, entry("Renamed", "1501"))
  expect deck.cards[0].is_new()
}

test "new dates or starting over clear a card's year, and a new title or Undo keeps it" {
  watch = guessed(known(1642), 1700)
  var deck = Deck(cards: [watch])
  deck.revise(1642, entry("Renamed", "1642"))
  expect deck.cards == [Card { ..watch, title: "Renamed" }]
  deck.revise(1642, entry("Renamed", "1643"))
  expect deck.cards[0].estimate is none

  deck.remove(1642)
  deck.restore(Removed(watch, []))
  expect deck.cards == [watch]
  deck.start_over()
  expect deck.cards == [event(1642)]
}

test "changing a card ends a round that has it, and no other" {
  var deck = Deck(cards: [known(1500), event(1600)])
  deck.deal(1)
  deck.add(entry("Later", "1700"))
  deck.remove(1601)
  expect deck.stage is :placing(_)
  deck.revise(1500, entry("1500", "1650"))
  expect deck.stage == :idle
}

test "new capitals respell a whole school, keep its answers, and end a round that has one of it" {
  fog: List<Card> = [known(1500, school: "fog"), known(1510, school: "fog")]
  others: List<Card> = [known(1600, school: "Tin"), event(1700)]
  for (pinned, is_ended) in [(fog[1], true), (others[0], false)] {
    round = Round(:drill, [pinned], [others[1]])
    for stage in [Stage.studying(round), :placing(round), :marked(round)] {
      var deck = Deck { cards: fog + others, stage }
      deck.revise(1500, entry("1500", "1500", school: " Fog "))
      expect deck.cards == [known(1500, school: "Fog"), known(1510, school: "Fog")] + others
      expect deck.stage == if is_ended { :idle } else { stage }
    }
  }
}

test "a card that moves to another school takes the spelling in use" {
  var deck = Deck(cards: [known(1500, school: "Fog"), known(1600, school: "Tin")])
  deck.revise(1600, entry("1600", "1600", school: "FOG"))
  expect deck.cards.map(card => card.school) == ["Fog", "Fog"]
}

test "a removed card can be restored once, with its answers" {
  var deck = Deck(cards: [known(1500), event(1600)])
  deck.remove(1500)
  deck.restore(Removed(known(1500), []))
  deck.restore(Removed(known(1500), []))
  expect deck.cards == [known(1500), event(1600)]
}

test "a card only comes back beside another with its title if they shared it before" {
  twins: List<Card> = [known(1500), Card { ..known(1600), title: "1500 " }]
  var deck = Deck(cards: twins)
  deck.remove(1500)
  expect deck.restore(Removed(twins[0], twins[..1])) fails :repeated_title
  deck.restore(Removed(twins[0], twins))
  expect deck.cards == twins
}

test "a removed card's id isn't used again, or the misses that went past it would count again" {
  var deck = Deck(cards: [known(1500), known(1600)])
  deck.remove(1600)
  deck.start_over()
  deck.add(entry("Olympia", "1863"))
  _ = deck.add_all(card_list.read("Guernica; 1937"))
  expect ids(deck.cards) == [1500, 1601, 1602]
}

// Undo can outlive the deck that it came from, as when the browser's storage is cleared.
test "a card that's restored to a deck that never had it doesn't get its id given to another" {
  var deck = Deck()
  deck.restore(Removed(Card { ..known(1500), id: 1 }, []))
  deck.add(entry("Olympia", "1863"))
  deck.restore(Removed(Card { ..known(1600), id: 3 }, []))
  _ = deck.add_all(card_list.read("Guernica; 1937"))
  expect ids(deck.cards) == [1, 2, 3, 4]
}

test "a card comes back even if another has been given its id since" {
  var deck = Deck()
  deck.add(entry("Olympia", "1863"))
  deck.restore(Removed(Card { ..known(1500), id: 1 }, []))
  expect deck.cards.map(card => (card.title, card.is_anchor(:twenty)))
    == [("Olympia", false), ("1500", true)]
}

test "a restored card joins its school as that's spelled now" {
  var deck = Deck(cards: [known(1500, school: "fog")])
  deck.remove(1500)
  deck.add(entry("Haze", "1600", school: "Fog"))
  deck.restore(Removed(known(1500, school: "fog"), []))
  expect deck.cards.map(card => card.school) == ["Fog", "Fog"]
}

test "changing, respelling or removing a card on the sheet ends an appraisal, and no other edit" {
  cards: List<Card> = [known(1500, school: "fog"), event(1510, school: "fog"), event(1600)]
  var started = Deck(cards: cards)
  started.appraise(2027, 1)
  if each(false, true) { accept_the_rest(edit started) }

  for (id, typed, is_ended) in [
    (1500, entry("Renamed", "1500", school: "fog"), true),
    (1510, entry("1510", "1510", school: "Fog"), true),
    (1510, entry("Renamed", "1511", school: "fog"), false),
  ] {
    var deck = copy started
    deck.revise(id, typed)
    expect deck.stage == if is_ended { :idle } else { started.stage }
  }

  var deck = copy started
  deck.remove(1600)
  expect deck.stage == started.stage
  deck.remove(1500)
  expect deck.stage == :idle
}
