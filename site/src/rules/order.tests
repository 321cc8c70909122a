import ./span { Year }

fn year(at: Year) -> Span { Span { from: at, to: at } }

fn staying(row: [Span]) -> List<Bool> { choose_staying(row, row.map(_ => u8(0))) }

test "one card that's far from its place is one mistake, however many it has passed" {
  row = [year(1800), year(1500), year(1600), year(1700)]
  expect staying(row) == [false, true, true, true]
}

test "a row that's backward keeps just one card" {
  expect moves(staying([year(1800), year(1700), year(1600), year(1500)])) == 3
}

test "ranges that share even one year go either way round" {
  (a, b) = (Span { from: 1500, to: 1520 }, Span { from: 1520, to: 1540 })
  expect moves(staying([a, b])) == 0 and moves(staying([b, a])) == 0
  expect moves(staying([Span { from: 1521, to: 1540 }, a])) == 1
}

test "a long period doesn't excuse the cards on either side of it" {
  expect moves(staying([year(1550), Span { from: 1400, to: 1600 }, year(1450)])) == 1
}

test "of two cards that are swapped, the less trusted one moves" {
  row = [year(1600), year(1500)]
  expect choose_staying(row, [9, 1]) == [true, false]
  expect choose_staying(row, [1, 9]) == [false, true]
}

test "trust never makes more cards move" {
  expect choose_staying([year(1600), year(1610), year(1500)], [0, 0, 255]) == [true, true, false]
}

expect staying([]).is_empty()
