import ./invented

fn entries(text: Str) -> List<Entry> { read(text).map(line => line.entry) }

test "tabs, semicolons and commas all separate" {
  expected = [Entry { title: "Hill, Possibly", dates: "1763", school: "Fog" }]
  expect entries("Hill, Possibly\t1763\tFog\r\n") == expected
  expect entries("\nHill, Possibly; 1763; Fog") == expected
  expect entries("title,dates\n\"Hill, Possibly\",1763,Fog,") == expected
}

test "a tab or a semicolon in the first line isn't taken for the separator" {
  expect entries("Olympia;\t1863") == [Entry { title: "Olympia", dates: "1863" }]
  expect entries("Olympia,1863,,\"Shown; hated\"")
    == [Entry { title: "Olympia", dates: "1863", note: "Shown; hated" }]
}

test "a year in a spreadsheet's note isn't taken for the card's date" {
  expect entries("Olympia\t1863\t\tSalon, 1865")
    == [Entry { title: "Olympia", dates: "1863", note: "Salon, 1865" }]
}

test "a year in a note isn't taken for the date of a card whose own will be refused" {
  expect entries("Pietà; 1500s; ; Moved, 1749")
    == [Entry { title: "Pietà", dates: "1500s", note: "Moved, 1749" }]
}

test "a note that has the separator in it is kept as it was written" {
  expect entries("Olympia, 1863, , Insured for 1,000,000")[0].note == "Insured for 1,000,000"
}

test "a line keeps its number, its quotation marks and all of its note" {
  expect read("Olympia\n\nThe \"Night Watch\"; 1642; ; Cut down; twice") == [
    Line { number: 1, entry: Entry { title: "Olympia" } },
    Line {
      number: 3,
      entry: Entry { title: "The \"Night Watch\"", dates: "1642", note: "Cut down; twice" },
    },
  ]
}

test "a list is read whatever its separator, its padding and its punctuation" {
  (separator, pad) = (each(",", ";"), each("", " ", "\t"))
  title = each("Olympia", "Hill, Possibly", "Rain; Steam")
  note = each("", "Shown, hated", "Shown; hated", "1,000,000", "a;;b")
  quoted = if title.contains(separator) { "\"{title}\"" } else { "{title}" }
  first = "{quoted}{separator}{pad}1863{separator}{pad}Fog{separator}{pad}{note}"
  second = "Haze{separator}{pad}1900"
  expect entries("{pad}{first}{pad}\n{pad}{second}")
    == [Entry { title, dates: "1863", school: "Fog", note }, Entry { title: "Haze", dates: "1900" }]
}

test "a deck that's written out reads back the same" {
  odd = Card { ..invented.orrevane().cards[0], title: "=1+1", note: "\"Quoted\"; with, both" }
  cards = invented.orrevane().cards + [odd]
  expect entries(write(cards)) == cards.map(card => Entry.of(card))
}

test "any text is read or refused" (text: Text) {
  lines = read(text) catch _ { [] }
  expect as_written(text, lines).size == lines.size
}

test "each line can be given back as it was written" {
  text =
    "Title,Dates\nHaze, soon,,\"Gold\nleaf\"\nMist,1600\n".replace("\n", each("\n", "\r\n", "\r"))
  expect as_written(text, read(text)) == ["Haze, soon,,\"Gold\nleaf\"", "Mist,1600"]
}
