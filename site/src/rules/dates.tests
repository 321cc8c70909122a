fn accepted(typed: Str) -> Span? {
  read(typed) catch _ { return none }
}

fn reread(typed: Str) -> Text { accepted(typed).map(span => write(span)) else "refused" }

test "years, ranges, decades and centuries are read" {
  for (typed, meant) in [
    ("1520", "1520"), (" 1520 - 1545 ", "1520–1545"), ("1520 to 1545", "1520–1545"),
    ("1520–45", "1520–1545"), ("1503–6", "1503–1506"), ("1503–06", "1503–1506"),
    ("1520s", "1520–1529"), ("1520s–40s", "1520–1549"), ("c. 1520", "1515–1525"),
    ("ca 1503-19", "1498–1519"), ("16th century", "1501–1600"), ("1st Century", "1–100"),
    ("1495–1500", "1495–1500"), ("AD 79", "79"), ("79 C.E.", "79"),
  ] {
    expect reread(typed) == meant
  }
}

test "years before the era run backward, and there's no year 0" {
  expect reread("447–432 BC") == "447–432 BC"
  expect reread("120–80 BCE") == "120–80 BC"
  expect reread("5th century BC") == "500–401 BC"
  expect reread("c. 480 B.C.") == "485–475 BC"
  expect accepted("1 BC–AD 1") == Span { from: 0, to: 1 }
  expect reread(each("0", "00", "c. 00", "00–50", "50–00 BC", "00th century")) == "refused"
}

test "what isn't a date is refused, and not guessed at" {
  for typed in [
    "", "soon", "1545–1520", "432–447 BC", "-500", "1520-", "15 20", "15.20", "1523s", "1598–02",
    "1520-03-04", "10000", "99999999999999999999", "May 1520", "1520?", "é1520",
  ] {
    expect (typed, reread(typed)) == (typed, "refused")
  }
}

test "a catalogue's shorthand isn't taken for some other date" {
  expect reread(each("15–16th century", "C16", "BC 447–432", "c. 1520–1517")) == "refused"
}

test "a date that's copied from a web page is read, though its space is a special one" {
  expect reread("c.\u{2009}1520") == "1515–1525"
  expect reread("447\u{a0}BC") == "447 BC"
}

type Century = Int where 1 <= it <= 20
type Step = Int where 1 <= it <= 9

test "however a date is shortened, it's read as it was meant or else refused" (
  century: Century,
  step: Step,
) {
  (next, low, high) = (century + 1, 100 * century, 100 * century + step)
  for (meant, ways) in [
    ("{low - 99}–{low}", ["C{century}", "c{century}", "{century}th c."]),
    (
      "{low - 99}–{low + 100}",
      ["{century}–{next}th century", "{century}th–{next}th century", "C{century}–{next}"],
    ),
    (
      "{low + 100}–{low - 99} BC",
      [
        "{next}–{century}th century BC",
        "{next}th century BC–{century}th century",
        "C{next}–C{century} BC",
      ],
    ),
    ("{high}–{low} BC", ["BC {high}–{low}", "{high} BC–{low}", "{high} BCE to {low}"]),
  ] {
    for typed in ways { expect [meant, "refused"].has(reread(typed)) }
  }
}

test "a range is read if it runs forward and refused if it doesn't, with or without a circa" (
  century: Century,
  step: Step,
) {
  (low, high) = (100 * century, 100 * century + step)
  (first, second) = (each("", "c. "), each("", "c. "))
  expect accepted("{first}{low}–{second}{high}") is not none
  expect accepted("{first}{high}–{second}{low}") is none
  expect accepted("{first}{high}–{second}{low} BC") is not none
  expect accepted("{first}{low}–{second}{high} BC") is none
}

test "a span that's written out reads back the same" (span: Span) {
  expect accepted(write(span)) == span
}

test "any text can be tried" (typed: Text) { _ = accepted(typed) }

test "a date with an s is read as ten years, unless it could as well be a hundred" {
  for tens in 1..999 {
    year = 10 * tens
    for (typed, meant) in [
      ("{year}s", Span { from: year, to: year + 9 }),
      ("{year}s BC", Span { from: -year - 8, to: 1 - year }),
      ("c. {year}S", Span { from: year - 5, to: year + 14 }),
      ("{year}s–9999", Span { from: year, to: 9999 }),
      ("AD 1 to {year}s", Span { from: 1, to: year + 9 }),
    ] {
      expect (typed, accepted(typed)) == (typed, if year % 100 == 0 { none } else { some(meant) })
    }
  }
}

test "a single year is read, and any other dates are refused as one" {
  for (typed, year) in [(" 1642 ", 1642), ("30 BC", -29), ("1 bce", 0), ("11", 11), ("AD 11", 11)] {
    expect read_year(typed) == year
  }

  for typed in [
    "1640s", "1640–45", "1640–1640", "0", "", "c. 1640", "17th century", "-30", "1,642", "10000",
    "16 42", "1642.5", "soon",
  ] {
    expect (typed, read_year(typed)) == (typed, none)
  }
}

test "a year that's written out reads back the same" (year: Year) {
  expect read_year(write_year(year)) == year
}

test "a short end year that begins with 0 has two digits, and is refused if it runs backward" {
  for typed in ["1895–05", "1595–06", "1896–08", "1914-07", "1598–02"] {
    expect (typed, reread(typed)) == (typed, "refused")
  }

  for (typed, meant) in [
    ("1895–1905", "1895–1905"), ("1503–06", "1503–1506"), ("1500–09", "1500–1509"),
    ("1512–4", "1512–1514"), ("1520–45", "1520–1545"), ("323–31 BC", "323–31 BC"),
  ] {
    expect reread(typed) == meant
  }
}

// The year that's meant is put together as text, so this shares no arithmetic with the code.
test "a range with a short end is read just as it is with the start's first digits written in" {
  (circa, width) = (each("", "c. "), each(1, 2))
  for start in List.filled_by(220, i => 1790 + i) + List.filled_by(220, i => 10 + i) {
    for last in 0..10.pow(width) {
      if width == 1 and (last == 0 or start < 100) { continue }

      end = last.zero_pad(width)
      (typed, first_digits) = ("{circa}{start}–{end}", "{start}"[.."{start}".size - width])
      expect (typed, reread(typed)) == (typed, reread("{circa}{start}–{first_digits}{end}"))
    }
  }
}

test "an end of three digits or more is never taken for a short one" {
  expect reread(each("1895–005", "1520–045", "1520–545", "1895–0005")) == "refused"
}

test "a refusal says why, and a backward end comes before a round hundred" {
  expect read(each("1895–05", "1590s–00s")) fails :backward_end
  expect read(each("1500s", "1500s–45", "1490s–1500s")) fails :round_hundred
  expect read(each("30,000 BC", "1,520–05")) fails :comma_in_year
  expect read(each("soon", "1545–1520", "1520, 1545")) fails :not_dates
}
