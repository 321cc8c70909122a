import ./examples { event, ids, known }

fn example() -> Round {
  Round(:drill, [known(1700), known(1500)], [event(1600), event(1400)])
}

fn row_of(round: Round) -> List<Int> { round.row.map(piece => piece.card.id) }

test "cards go from the hand to the row, along it and back" {
  var round = example()
  round.place(1600, 1)
  round.place(1400, 99)
  expect row_of(round) == [1500, 1600, 1700, 1400] and round.hand.is_empty()
  round.place(1400, 0)
  round.hold(1600, 0)
  expect row_of(round) == [1400, 1500, 1700] and ids(round.hand) == [1600]
}

test "an anchor can't be moved, and nor can a card that wasn't dealt" {
  var round = example()
  round.place(1500, 2)
  round.hold(1700, 0)
  round.place(1234, 0)
  expect round == example()
}
