import ./examples { event, guessed, ids, known }

// Many claims for a card with these dates, in 2027.
fn claims(from: Year, to: Year, level: Level = 1, margin: Margin = :twenty) -> List<Int> {
  var rng = random.new(1), drawn = List<Int>()
  for _ in 0..6000 {
    drawn.push(draw_claim(Span { from, to }, level, 2027, margin, edit rng))
  }

  drawn
}

// The runs of consecutive years that were claimed, each with its share in round twentieths.
fn runs(years: [Int]) -> List<(Int, Int, Int)> {
  seen = Set.of(years)
  starts = seen.keys().filter(year => not seen.has(year - 1)).sorted()
  ends = seen.keys().filter(year => not seen.has(year + 1)).sorted()
  List.filled_by(starts.size, i => {
    count = years.count(year => starts[i] <= year <= ends[i])
    (starts[i], ends[i], (20 * count + years.size / 2) / years.size)
  })
}

test "half of the claims are true, and the rest are from D to twice D years out on either side" {
  expect runs(claims(1642, 1642)) == [(1442, 1542, 5), (1642, 1642, 10), (1742, 1842, 5)]
  expect runs(claims(1642, 1642, level: 8)) == [(1582, 1612, 5), (1642, 1642, 10), (1672, 1702, 5)]
  expect runs(claims(1495, 1498, level: 4)) == [(1355, 1425, 5), (1495, 1498, 10), (1568, 1638, 5)]
}

test "a false claim is never drawn within the margin, and the odds stay even" {
  for (level, early, late) in [
    (5, (1522, 1582, 5), (1702, 1762, 5)),
    (6, (1542, 1591, 5), (1693, 1742, 5)),
    (8, (1582, 1591, 5), (1693, 1702, 5)),
  ] {
    expect runs(claims(1642, 1642, level: level, margin: :fifty)) == [early, (1642, 1642, 10), late]
  }

  expect runs(claims(1980, 1980, level: 8, margin: :fifty)) == [(1920, 1929, 10), (1980, 1980, 10)]
  expect claims(1642, 1642, level: 8, margin: :five) == claims(1642, 1642, level: 8)
}

test "a card that has begun is never claimed in the future, and the odds stay even" {
  expect runs(claims(2020, 2020, level: 8)) == [(1960, 1990, 10), (2020, 2020, 10)]
  expect runs(claims(1900, 1900)) == [(1700, 1800, 5), (1900, 1900, 10), (2000, 2027, 5)]
  expect runs(claims(2001, 2100)) == [(1801, 1901, 10), (2001, 2027, 10)]
  expect runs(claims(2500, 2500)) == [(2300, 2400, 5), (2500, 2500, 10), (2600, 2700, 5)]
}

test "a claim stays within the years allowed" {
  expect runs(claims(9999, 9999)) == [(9799, 9899, 10), (9999, 9999, 10)]
  expect runs(claims(-99_998, -99_998)) == [(-99_998, -99_998, 10), (-99_898, -99_798, 10)]
  expect claims(-99_998, 9999).all(year => year <= 2027)
}

fn chosen(cards: [Card], seed: Int) -> List<Int> {
  var rng = random.new(seed)
  ids(choose(cards, 6, :twenty, edit rng)).sorted()
}

test "two wrong years are chosen, then the never appraised, then the longest ago" (seed: u8) {
  wrong = [(1500, 9), (1510, 7), (1520, 8), (1530, 10)].map(
    ((year, appraisal)) => guessed(known(year), 1000, appraisal: appraisal)
  )
  right = [(1600, 3), (1610, 1), (1620, 2), (1630, 11)].map(
    ((year, appraisal)) => guessed(known(year), year, appraisal: appraisal)
  )
  others = [known(1700), event(1710, answers: [:doubted]), event(1720)]
  expect chosen(wrong + right + others, seed) == [1510, 1520, 1610, 1620, 1700, 1710]

  // The other wrong years wait their turn with the rest.
  expect chosen(wrong + right, seed) == [1500, 1510, 1520, 1600, 1610, 1620]
}

test "a wrong year is claimed again, even one in the future, anywhere on the sheet" {
  cards = [guessed(known(1642), 3000), known(1500), known(1600)]
  var times = List.filled(3, 0)
  for seed in 0..300 {
    var rng = random.new(seed)
    lines = sheet_of(choose(cards, 6, :twenty, edit rng), 1, 2027, :twenty, edit rng).lines
    at = lines.find_where(line => line.card.id == 1642) else panic("it's on the sheet")
    expect lines[at].claimed == 3000
    times[at] += 1
  }

  expect times.all(it => 70 <= it <= 130)
}

test "relearning takes the six wrong years of a school that have waited longest" (seed: u8) {
  fog = List.filled_by(
    8,
    i => guessed(known(1500 + i, school: "Fog"), 1000 + 900 * (i % 2), appraisal: 9 - i),
  )
  others = [
    guessed(known(1510, school: "Fog"), 1510),
    known(1520, school: "Fog"),
    guessed(known(1600), 1000),
  ]
  var rng = random.new(seed)
  expect ids(to_relearn(fog + others, "Fog", :twenty, edit rng)).sorted()
    == [1502, 1503, 1504, 1505, 1506, 1507]
}

test "each of two schools gives three tried cards at most, chosen as for any sheet" (seed: u8) {
  fog = List.filled_by(4, i => guessed(known(1500 + i, school: "Fog"), 1000, appraisal: 9 - i))
  others = [
    known(1510, school: "Fog"),
    known(1600, school: "Tin"),
    event(1610, school: "Tin"),
    known(1700),
  ]
  var rng = random.new(seed)
  expect ids(choose_from_both(fog + others, "Fog", "Tin", :twenty, edit rng)).sorted()
    == [1502, 1503, 1510, 1600]
}
