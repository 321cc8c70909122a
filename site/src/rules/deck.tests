import ./examples { event, guessed, ids, known }
import ./invented
import ./trainee

fn truly(card: Card) -> Int { card.span.middle() }

fn anchor_count(deck: Deck) -> Int { deck.cards.count(card => card.is_anchor(:twenty)) }

fn play(edit deck: Deck, rounds: Int, believed: fn(Card) -> Int) {
  for _ in 0..rounds {
    deck.deal(deck.rounds)
    trainee.play_round(edit deck, believed)
  }
}

test "two clean rows earn the first anchors, and the third row has them" {
  var deck = invented.orrevane()
  play(edit deck, 1, truly)
  expect anchor_count(deck) == 0
  play(edit deck, 1, truly)
  expect anchor_count(deck) == 4 and deck.level == 1
  deck.deal(0)
  expect deck.stage is :studying(round) and round.anchors().size == 4
}

test "someone who knows the dates anchors every card, and the gaps close" {
  var deck = invented.orrevane()
  play(edit deck, 40, truly)
  expect anchor_count(deck) == 48 and deck.level == 8
  expect deck.outcomes.all(outcome => outcome.mistakes == 0)

  // The deck's cards are about ten years apart, and a row may skip one for another that's more due.
  expect deck.outcomes[0].gap >= 35
  expect deck.outcomes.last_items(5).all(outcome => outcome.gap <= 20)
}

test "an anchor that she forgets is asked again, and stops being one" {
  var deck = invented.orrevane()
  play(edit deck, 40, truly)
  var was_lost = false
  for _ in 0..30 {
    play(edit deck, 1, card => if card.title == "Snuffed" { 1900 } else { truly(card) })
    was_lost =
      was_lost or deck.cards.any(card => card.title == "Snuffed" and not card.is_anchor(:twenty))
  }

  expect was_lost
}

test "her own cards are asked without being shown first" {
  var deck = Deck(cards: [event(1500), event(1600)])
  deck.deal(1)
  expect deck.stage is :placing(_)
}

test "dealing again doesn't replace the round that's under way" {
  var deck = invented.orrevane()
  deck.deal(1)
  before = copy deck
  deck.deal(2)
  expect deck == before
}

test "a deck reads back from what's saved, at every stage" {
  var deck = invented.orrevane()
  play(edit deck, 5, card => card.id * 37 % 48)
  expect json.try_decode<Deck>(json.encode(deck)) == deck
  deck.deal(1)
  expect json.try_decode<Deck>(json.encode(deck)) == deck
}

test "a miss that was saved with only the card it was measured against went past just that one" {
  deck = json.decode<Deck>("""
    \{"cards":[\{"id":1,"title":"Neck","span":\{"from":1535,"to":1535},"school":"Mannerism",
    "answers":["right",\{"missed":\{"direction":"late","years":107,"passed":2}}]}]}
    """)
  miss = card.Miss { direction: :late, years: 107, passed: 2 }
  expect deck.cards.map(card => card.answers) == [[:right, :missed(miss)]]
  expect miss.went_past() == [2]
}

test "a saved round is dropped if its hand has a card whose dates have changed" {
  var deck = Deck(cards: [event(1500), event(1600)])
  deck.deal(1)
  edited = Deck { ..deck, cards: [event(1500), Card { ..event(1400), id: 1600 }] }
  opened = Deck.from_saved(json.encode(edited)) else panic("it can be read")
  expect opened.stage == :idle and opened.cards == edited.cards
}

test "a saved school is joined under its first card's spelling, and its sheet goes on" {
  fog: List<Card> = [known(1500, school: "High\u{a0}Fog"), known(1600, school: "high  fog")]
  var older = Deck(cards: fog)
  older.appraise(2027, 1)
  older.reply(1600, :typed("1590"))
  opened = Deck.from_saved(json.encode(older)) else panic("it can be read")
  expect opened.cards == [known(1500, school: "High Fog"), known(1600, school: "High Fog")]
  expect open_sheet(opened).lines == open_sheet(older).lines.map(line => {
    Line { ..line, card: Card { ..line.card, school: "High Fog" } }
  })
}

expect typical_gap([known(1500), known(1900), known(1510), known(1540)]) == 30

fn entry(title: Str, dates: Str, school: Str = "") -> Entry { Entry { title, dates, school } }

test "an entry is tidied, and joins a school however that's capitalized" {
  var deck = Deck()
  deck.add(entry(" Olympia ", "1863", school: "Realism "))
  deck.add(entry("The Gleaners", "1850s", school: "realism"))
  expect deck.cards.map(card => Entry.of(card)) == [
    entry("Olympia", "1863", school: "Realism"),
    entry("The Gleaners", "1850–1859", school: "Realism"),
  ]
}

test "an entry needs its own title, and dates that can be read" {
  var deck = Deck()
  deck.add(entry("é".repeat(80), "1863"))
  expect deck.add(entry(" ", "1863")) fails :no_title
  expect deck.add(entry("é".repeat(81), "1863")) fails :long_title
  expect deck.add(entry("É".repeat(80), "1900")) fails :repeated_title
  expect deck.add(entry("Olympia", "1863?")) fails :bad_dates
}

test "new dates cost a card its answers, and a new title doesn't" {
  var deck = Deck(cards: [known(1500)])
  deck.revise(1500, entry("Renamed", "1500"))
  expect deck.cards[0].title == "Renamed" and deck.cards[0].is_anchor(:twenty)
  deck.revise(1500, entry("Renamed", "1501"))
  expect deck.cards[0].is_new()
}

test "new dates or starting over clear a card's year, and a new title or Undo keeps it" {
  watch = guessed(known(1642), 1700)
  var deck = Deck(cards: [watch])
  deck.revise(1642, entry("Renamed", "1642"))
  expect deck.cards == [Card { ..watch, title: "Renamed" }]
  deck.revise(1642, entry("Renamed", "1643"))
  expect deck.cards[0].estimate is none

  deck.remove(1642)
  deck.restore(watch)
  expect deck.cards == [watch]
  deck.start_over()
  expect deck.cards == [event(1642)]
}

test "changing a card ends a round that has it, and no other" {
  var deck = Deck(cards: [known(1500), event(1600)])
  deck.deal(1)
  deck.add(entry("Later", "1700"))
  deck.remove(1601)
  expect deck.stage is :placing(_)
  deck.revise(1500, entry("1500", "1650"))
  expect deck.stage == :idle
}

test "new capitals respell a whole school, keep its answers, and end a round that has one of it" {
  fog: List<Card> = [known(1500, school: "fog"), known(1510, school: "fog")]
  others: List<Card> = [known(1600, school: "Tin"), event(1700)]
  for (pinned, is_ended) in [(fog[1], true), (others[0], false)] {
    round = Round(:drill, [pinned], [others[1]])
    for stage in [Stage.studying(round), :placing(round), :marked(round)] {
      var deck = Deck { cards: fog + others, stage }
      deck.revise(1500, entry("1500", "1500", school: " Fog "))
      expect deck.cards == [known(1500, school: "Fog"), known(1510, school: "Fog")] + others
      expect deck.stage == if is_ended { :idle } else { stage }
    }
  }
}

test "a card that moves to another school takes the spelling in use" {
  var deck = Deck(cards: [known(1500, school: "Fog"), known(1600, school: "Tin")])
  deck.revise(1600, entry("1600", "1600", school: "FOG"))
  expect deck.cards.map(card => card.school) == ["Fog", "Fog"]
}

test "a removed card can be restored once, with its answers" {
  var deck = Deck(cards: [known(1500), event(1600)])
  deck.remove(1500)
  deck.restore(known(1500))
  deck.restore(known(1500))
  expect deck.cards == [known(1500), event(1600)]
}

test "a removed card's id isn't used again, or the misses that went past it would count again" {
  var deck = Deck(cards: [known(1500), known(1600)])
  deck.remove(1600)
  deck.start_over()
  deck.add(entry("Olympia", "1863"))
  _ = deck.add_all(card_list.read("Guernica; 1937"))
  expect ids(deck.cards) == [1500, 1601, 1602]
}

// Undo can outlive the deck that it came from, as when the browser's storage is cleared.
test "a card that's restored to a deck that never had it doesn't get its id given to another" {
  var deck = Deck()
  deck.restore(Card { ..known(1500), id: 1 })
  deck.add(entry("Olympia", "1863"))
  deck.restore(Card { ..known(1600), id: 3 })
  _ = deck.add_all(card_list.read("Guernica; 1937"))
  expect ids(deck.cards) == [1, 2, 3, 4]
}

test "a card comes back even if another has been given its id since" {
  var deck = Deck()
  deck.add(entry("Olympia", "1863"))
  deck.restore(Card { ..known(1500), id: 1 })
  expect deck.cards.map(card => (card.title, card.is_anchor(:twenty)))
    == [("Olympia", false), ("1500", true)]
}

test "a restored card joins its school as that's spelled now" {
  var deck = Deck(cards: [known(1500, school: "fog")])
  deck.remove(1500)
  deck.add(entry("Haze", "1600", school: "Fog"))
  deck.restore(known(1500, school: "fog"))
  expect deck.cards.map(card => card.school) == ["Fog", "Fog"]
}

// Finishes any appraisal that's under way.
fn accept_the_rest(edit deck: Deck) {
  deck.hide_dates()
  :appraising(open) = copy deck.stage else return
  for line in open.lines {
    if line.year() is none { deck.reply(line.card.id, :accepted) }
  }

  deck.check_sheet()
}

fn open_sheet(deck: Deck) -> Sheet {
  :appraising(open) = deck.stage else panic("an appraisal is under way")
  open
}

test "an appraisal replaces a row if she has tried a card, and dealing doesn't replace it" {
  var deck = Deck(cards: [event(1500), event(1600)])
  deck.deal(1)
  deck.appraise(2027, 1)
  expect deck.stage is :placing(_)

  deck = Deck(cards: [known(1500), event(1600)])
  deck.deal(1)
  deck.appraise(2027, 1)
  deck.deal(2)
  expect open_sheet(deck).cards() == [known(1500)]
  accept_the_rest(edit deck)
  deck.deal(3)
  expect deck.stage is :placing(_)
}

test "a sheet is recorded once, when every card has a year, and changes nothing but years" {
  before = Deck { cards: [known(1500), known(1600), event(1700)], level: 5, rounds: 9 }
  var deck = copy before
  deck.appraise(2027, 1)
  deck.reply(1500, :typed("1510"))
  for text in ["", "1640s"] {
    deck.reply(1600, :typed(text))
    deck.check_sheet()
    expect deck.stage is :appraising(_) and deck.cards == before.cards
  }

  deck.reply(1600, :typed("1700"))
  finished = open_sheet(deck)
  cards: List<Card> = [guessed(known(1500), 1510), guessed(known(1600), 1700), event(1700)]
  for _ in 0..2 {
    deck.check_sheet()
    expect deck == Deck { ..before, cards, stage: :appraised(finished) }
    deck.reply(1600, :typed("1600"))
  }
}

test "a false claim that she accepted is wrong at every margin, until she types that year" {
  var deck = Deck(cards: [guessed(known(1600), 1570), event(1700)])
  deck.appraise(2027, 1)
  accept_the_rest(edit deck)
  expect Margin.all.all(margin => deck.cards[0].wrong_year(margin)?.distance == 30)

  deck.appraise(2027, 2)
  deck.reply(1600, :typed("1570"))
  deck.check_sheet()
  expect Margin.all.filter(margin => deck.cards[0].is_anchor(margin)) == [:fifty]
}

test "appraisals go through all of the cards before they come back to one" (seed: u8) {
  var deck = Deck(cards: List.filled_by(18, i => known(1500 + i))), sheets = List<List<Int>>()
  for step in 0..6 {
    deck.appraise(2027, seed + step)
    asked = ids(open_sheet(deck).cards())
    for id in asked { deck.reply(id, :typed("{id}")) }
    deck.check_sheet()
    sheets.push(asked.sorted())
  }

  expect sheets[..3].flat_map(it => it).sorted() == ids(deck.cards) and sheets[3..] == sheets[..3]
}

test "changing, respelling or removing a card on the sheet ends an appraisal, and no other edit" {
  cards: List<Card> = [known(1500, school: "fog"), event(1510, school: "fog"), event(1600)]
  var started = Deck(cards: cards)
  started.appraise(2027, 1)
  if each(false, true) { accept_the_rest(edit started) }

  for (id, typed, is_ended) in [
    (1500, entry("Renamed", "1500", school: "fog"), true),
    (1510, entry("1510", "1510", school: "Fog"), true),
    (1510, entry("Renamed", "1511", school: "fog"), false),
  ] {
    var deck = copy started
    deck.revise(id, typed)
    expect deck.stage == if is_ended { :idle } else { started.stage }
  }

  var deck = copy started
  deck.remove(1600)
  expect deck.stage == started.stage
  deck.remove(1500)
  expect deck.stage == :idle
}

test "a saved sheet is dropped if one of its cards has changed" {
  var deck = Deck(cards: [known(1500), event(1600)])
  deck.appraise(2027, 1)
  expect Deck.from_saved(json.encode(deck)) == deck
  edited = Deck { ..deck, cards: [guessed(known(1500), 1400), event(1600)] }
  opened = Deck.from_saved(json.encode(edited)) else panic("it can be read")
  expect opened.stage == :idle and opened.cards == edited.cards
}

test "a stricter margin ends an unfinished row that pins a card which it bars, and no other" {
  cards: List<Card> = [guessed(known(1500), 1508), guessed(known(1600), 1615), event(1700)]
  round = Round(:drill, cards[..1], cards[1..])
  for (stage, ends) in [
    (Stage.studying(round), true),
    (Stage.placing(round), true),
    (Stage.marked(round), false),
  ] {
    var deck = Deck { cards, stage, level: 4 }
    deck.set_margin(:ten, 2027, 1)
    expect deck == Deck { cards, stage, level: 4, margin: :ten }
    deck.set_margin(:five, 2027, 1)
    expect deck == Deck { cards, stage: if ends { :idle } else { stage }, level: 4, margin: :five }
    expect Deck.from_saved(json.encode(deck)) == deck
  }
}

test "a year that's now wrong is claimed on the sheet, so accepting can't lift its bar" {
  cards: List<Card> = [guessed(known(1500), 1515), guessed(known(1600), 1588), known(1700)]
  var deck = Deck {
    cards,
    stage: :appraising(Sheet([
      Line { card: cards[0], claimed: 1500, reply: :accepted },
      Line { card: cards[1], claimed: 1450, reply: :typed("1605") },
      Line { card: cards[2], claimed: 1700, reply: :accepted },
    ])),
  }

  deck.set_margin(:ten, 2027, 1)
  expect open_sheet(deck).lines.map(line => (line.claimed, line.reply))
    == [(1515, :typed("")), (1588, :typed("1605")), (1700, :accepted)]
  accept_the_rest(edit deck)
  expect deck.cards.map(card => card.is_anchor(:ten)) == [false, true, true]
}

test "a false claim on the sheet is drawn again if a wider margin takes it in" (seed: u8) {
  cards: List<Card> = [known(1500), guessed(known(1600), 1570), known(1700)]
  var deck = Deck {
    cards,
    level: 8,
    stage: :appraising(Sheet([
      Line { card: cards[0], claimed: 1550, reply: :accepted },
      Line { card: cards[1], claimed: 1570, reply: :typed("16") },
      Line { card: cards[2], claimed: 1751, reply: :accepted },
    ])),
  }

  deck.set_margin(:fifty, 2027, seed)
  lines = open_sheet(deck).lines
  expect lines.map(line => line.reply) == [:typed(""), :typed("16"), :accepted]
  expect lines.all(line => (line.claimed - line.card.id).abs() is 0 | 51..=60)
  expect lines[2].claimed == 1751
}

// The claims say nothing of a call that panics, or of a deck that can't be read back.
test "whatever she does to her own deck, it can be saved and a round can be played" (seed: u16) {
  var rng = random.new(seed), deck = Deck(), removed = List<Card>()
  for step in 0..90 {
    school = ["Fog", "Fog", "FOG", "Tin", ""][rng.below(5)]
    typed = entry("Work {rng.below(20)}", "{1500 + rng.below(30)}", school: school)
    picked = rng.choice(deck.cards) else event(1500)
    match rng.below(18) {
      0 | 1 | 2 => deck.add(typed) catch _ {}
      3 => deck.revise(picked.id, typed) catch _ {}
      4 => {
        removed.push(picked)
        deck.remove(picked.id)
      }
      5 => deck.restore(removed.pop() else continue) catch _ {}
      6 if step % 2 == 0 => deck.rebuild("Fog", step)
      6 => deck.rebuild_rival("Fog", step)
      7 => deck.deal(step)
      8 if step % 2 == 0 => deck.appraise(2027, step)
      8 => deck.appraise_both("Fog", 2027, step)
      9 => deck.reply(picked.id, :typed("{1400 + rng.below(200)}"))
      10 => deck.relearn("Fog", 2027, step)
      11 => {
        deck.appraise(2027, step)
        deck.reply(picked.id, :typed("{picked.span.from + rng.below(60)}"))
        accept_the_rest(edit deck)
      }
      12 | 13 => deck.set_margin(Margin.all[rng.below(4)], 2027, step)
      else => {
        accept_the_rest(edit deck)
        rounds = deck.rounds
        deck.deal(step)
        trainee.play_round(edit deck, card => truly(card) - 15 * Int(card.school == "Fog"))
        expect deck.rounds == rounds + Int(deck.cards.size >= 2)
      }
    }

    expect json.try_decode<Deck>(json.encode(deck)) == deck
  }
}
