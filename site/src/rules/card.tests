import ./examples { event, known }

test "two right answers make an anchor, and one wrong one undoes it" {
  var card = event(1500), standings = [card.standing()].list()
  late = Answer.missed(Miss { direction: :late, years: 10, passed: 1510 })
  for answer in [Answer.right, :right, late, :right, :right, :doubted] {
    card.record(answer, 1)
    standings.push(card.standing())
  }

  expect standings == [:new, :learning, :anchor, :late, :learning, :anchor, :doubted]
}

test "a long run of right answers doesn't make up for the latest" {
  var card = known(1500)
  for round in 1..=20 { card.record(:right, round) }
  expect card.streak() == 6
  card.record(:doubted, 21)
  expect not card.is_anchor() and card.streak() == 0
}
