import ./dates

expect Scale { from: 1390, to: 1910 }.ticks(6) == [1400, 1500, 1600, 1700, 1800, 1900]
expect Scale { from: 1500, to: 1600 }.percent(1525) == 25.0

test "a span only goes down a line if it has to" {
  spans = [(1, 1), (2, 9), (3, 3), (3, 4), (9, 9), (10, 10)].map(((from, to)) => Span { from, to })
  expect tiers(spans) == [0, 0, 1, 2, 1, 0]
}

test "ticks are round on both sides of the era" {
  ticks = Scale { from: -250, to: 250 }.ticks(6)
  expect ticks.map(year => dates.write_year(year)) == ["200 BC", "100 BC", "1", "100", "200"]
}

test "every span fits on its scale, which isn't crowded" (spans: List<Span>) {
  scale = covering(spans)
  expect spans.all(span => 0.0 < scale.percent(span.from) <= scale.percent(span.to) < 100.0)
  expect scale.ticks(8).size <= 9
}
