import ./examples { accept_the_rest, entry, event, known }
import ./invented
import ./trainee

fn truly(card: Card) -> Int { card.span.middle() }

fn anchor_count(deck: Deck) -> Int { deck.cards.count(card => card.is_anchor(:twenty)) }

fn play(edit deck: Deck, rounds: Int, believed: fn(Card) -> Int) {
  for _ in 0..rounds {
    deck.deal(deck.rounds)
    trainee.play_round(edit deck, believed)
  }
}

test "two clean rows earn the first anchors, and the third row has them" {
  var deck = invented.orrevane()
  play(edit deck, 1, truly)
  expect anchor_count(deck) == 0
  play(edit deck, 1, truly)
  expect anchor_count(deck) == 4 and deck.level == 1
  deck.deal(0)
  expect deck.stage is :studying(round) and round.anchors().size == 4
}

test "someone who knows the dates anchors every card, and the gaps close" {
  var deck = invented.orrevane()
  play(edit deck, 40, truly)
  expect anchor_count(deck) == 48 and deck.level == 8
  expect deck.outcomes.all(outcome => outcome.mistakes == 0)

  // The deck's cards are about ten years apart, and a row may skip one for another that's more due.
  expect deck.outcomes[0].gap >= 35
  expect deck.outcomes.last_items(5).all(outcome => outcome.gap <= 20)
}

test "an anchor that she forgets is asked again, and stops being one" {
  var deck = invented.orrevane()
  play(edit deck, 40, truly)
  var was_lost = false
  for _ in 0..30 {
    play(edit deck, 1, card => if card.title == "Snuffed" { 1900 } else { truly(card) })
    was_lost =
      was_lost or deck.cards.any(card => card.title == "Snuffed" and not card.is_anchor(:twenty))
  }

  expect was_lost
}

test "her own cards are asked without being shown first" {
  var deck = Deck(cards: [event(1500), event(1600)])
  deck.deal(1)
  expect deck.stage is :placing(_)
}

test "dealing again doesn't replace the round that's under way" {
  var deck = invented.orrevane()
  deck.deal(1)
  before = copy deck
  deck.deal(2)
  expect deck == before
}

test "a deck reads back from what's saved, at every stage" {
  var deck = invented.orrevane()
  play(edit deck, 5, card => card.id * 37 % 48)
  expect json.try_decode<Deck>(json.encode(deck)) == deck
  deck.deal(1)
  expect json.try_decode<Deck>(json.encode(deck)) == deck
}

expect typical_gap([known(1500), known(1900), known(1510), known(1540)]) == 30

// The claims say nothing of a call that panics, or of a deck that can't be read back.
test "whatever she does to her own deck, it can be saved and a round can be played" (seed: u16) {
  var rng = random.new(seed), deck = Deck(), removed = List<Removed>()
  for step in 0..90 {
    school = ["Fog", "Fog", "FOG", "Tin", ""][rng.below(5)]
    typed = entry("Work {rng.below(20)}", "{1500 + rng.below(30)}", school: school)
    picked = rng.choice(deck.cards) else event(1500)
    match rng.below(18) {
      0 | 1 | 2 => deck.add(typed) catch _ {}
      3 => deck.revise(picked.id, typed) catch _ {}
      4 => {
        removed.push(Removed(picked, deck.cards))
        deck.remove(picked.id)
      }
      5 => deck.restore(removed.pop() else continue) catch _ {}
      6 if step % 2 == 0 => deck.rebuild("Fog", step)
      6 => deck.rebuild_rival("Fog", step)
      7 => deck.deal(step)
      8 if step % 2 == 0 => deck.appraise(2027, step)
      8 => deck.appraise_both("Fog", 2027, step)
      9 => deck.reply(picked.id, :typed("{1400 + rng.below(200)}"))
      10 => deck.relearn("Fog", 2027, step)
      11 => {
        deck.appraise(2027, step)
        deck.reply(picked.id, :typed("{picked.span.from + rng.below(60)}"))
        accept_the_rest(edit deck)
      }
      12 | 13 => deck.set_margin(Margin.all[rng.below(4)], 2027, step)
      else => {
        accept_the_rest(edit deck)
        rounds = deck.rounds
        deck.deal(step)
        trainee.play_round(edit deck, card => truly(card) - 15 * Int(card.school == "Fog"))
        expect deck.rounds == rounds + Int(deck.cards.size >= 2)
      }
    }

    expect json.try_decode<Deck>(json.encode(deck)) == deck
  }
}
