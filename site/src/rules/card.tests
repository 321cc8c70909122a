import ./examples { event, guessed, known }

test "two right answers make an anchor, and one wrong one undoes it" {
  var card = event(1500), standings = [card.standing(:twenty)].list()
  late = Answer.missed(Miss { direction: :late, years: 10, passed: 1510 })
  for answer in [Answer.right, :right, late, :right, :right, :doubted] {
    card.record(answer, 1)
    standings.push(card.standing(:twenty))
  }

  expect standings == [:new, :learning, :anchor, :late, :learning, :anchor, :doubted]
}

test "a long run of right answers doesn't make up for the latest" {
  var card = known(1500)
  for round in 1..=20 { card.record(:right, round) }
  expect card.streak() == 6
  card.record(:doubted, 21)
  expect not card.is_anchor(:twenty) and card.streak() == 0
}

test "a year is right within 20 years of either end of a card's dates" {
  supper = Span { from: 1495, to: 1498 }
  for year in [1475, 1496, 1518] { expect judge(year, supper, :twenty) is none }
  expect judge(1474, supper, :twenty) == WrongYear { year: 1474, direction: :early, distance: 21 }
  expect judge(1519, supper, :twenty) == WrongYear { year: 1519, direction: :late, distance: 21 }
}

test "the margin takes the place of those 20 years, and a wrong year is out by its whole distance" {
  supper = Span { from: 1495, to: 1498 }
  for (margin, first, last, distance) in [
    (Margin.five, 1490, 1503, u32(6)),
    (:ten, 1485, 1508, 11),
    (:fifty, 1445, 1548, 51),
  ] {
    expect judge(first, supper, margin) is none and judge(last, supper, margin) is none
    expect judge(first - 1, supper, margin)
      == WrongYear { year: first - 1, direction: :early, distance }
    expect judge(last + 1, supper, margin)
      == WrongYear { year: last + 1, direction: :late, distance }
  }
}

test "a wrong year bars a card whatever its rows say, and a right one earns nothing" {
  var watch = guessed(known(1642), 1700)
  for round in 1..=2 { watch.record(:right, round) }
  expect watch.standing(:twenty) == :barred and not watch.is_anchor(:twenty)
  expect guessed(watch, 1650).standing(:twenty) == :anchor

  for year in [1642, 1700] {
    expect guessed(event(1642, answers: [:right]), year).standing(:twenty) == :learning
  }
}
