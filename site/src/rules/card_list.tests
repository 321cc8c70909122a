import random
import ./deck { Deck }
import ./examples
import ./invented

fn entries(text: Str) -> List<Entry> { read(text).map(item => item.entry()) }

test "tabs, semicolons and commas all separate" {
  expected = [Entry { title: "Hill, Possibly", dates: "1763", school: "Fog" }]
  expect entries("Hill, Possibly\t1763\tFog\r\n") == expected
  expect entries("\nHill, Possibly; 1763; Fog") == expected
  expect entries("title,dates\n\"Hill, Possibly\",1763,Fog,") == expected
}

test "a tab or a semicolon in the first line isn't taken for the separator" {
  expect entries("Olympia;\t1863") == [Entry { title: "Olympia", dates: "1863" }]
  expect entries("Olympia,1863,,\"Shown; hated\"")
    == [Entry { title: "Olympia", dates: "1863", note: "Shown; hated" }]
}

test "a year in a spreadsheet's note isn't taken for the card's date" {
  expect entries("Olympia\t1863\t\tSalon, 1865")
    == [Entry { title: "Olympia", dates: "1863", note: "Salon, 1865" }]
}

test "a year in a note isn't taken for the date of a card whose own will be refused" {
  expect entries("Pietà; 1500s; ; Moved, 1749")
    == [Entry { title: "Pietà", dates: "1500s", note: "Moved, 1749" }]
}

test "a note that has the separator in it is kept as it was written" {
  expect entries("Olympia, 1863, , Insured for 1,000,000")[0].note == "Insured for 1,000,000"
  expect entries("Olympia,1863,,Sold; 1,000")[0].note == "Sold; 1,000"
}

test "a line keeps its number, its quotation marks and all of its note" {
  expect read("Olympia\n\nThe \"Night Watch\"; 1642; ; Cut down; twice") == [
    Item { number: 1, content: :entry(Entry { title: "Olympia" }) },
    Item {
      number: 3,
      content: :entry(Entry {
        title: "The \"Night Watch\"",
        dates: "1642",
        note: "Cut down; twice",
      }),
    },
  ]
}

test "a list is read whatever its separator, its padding and its punctuation" {
  (separator, pad) = (each(",", ";"), each("", " ", "\t"))
  title = each("Olympia", "Hill, Possibly", "Rain; Steam")
  note = each("", "Shown, hated", "Shown; hated", "1,000,000", "a;;b")
  quoted = if title.contains(separator) { "\"{title}\"" } else { "{title}" }
  first = "{quoted}{separator}{pad}1863{separator}{pad}Fog{separator}{pad}{note}"
  second = "Haze{separator}{pad}1900"
  expect entries("{pad}{first}{pad}\n{pad}{second}")
    == [Entry { title, dates: "1863", school: "Fog", note }, Entry { title: "Haze", dates: "1900" }]
}

test "a deck that's written out reads back the same" {
  odd = Card { ..invented.orrevane().cards[0], title: "=1+1", note: "\"Quoted\"; with, both" }
  cards = invented.orrevane().cards + [odd]
  expect entries(write(cards)) == cards.map(card => Entry.of(card))
}

test "any text is read or refused" (text: Text) {
  items = read(text) catch _ { [] }
  expect as_written(text, items).size == items.size
}

test "each line can be given back as it was written" {
  text =
    "Title,Dates\nHaze, soon,,\"Gold\nleaf\"\nMist,1600\n".replace("\n", each("\n", "\r\n", "\r"))
  expect as_written(text, read(text)) == ["Haze, soon,,\"Gold\nleaf\"", "Mist,1600"]
}

// The dates of the cards that this list would add.
fn dates_added(text: Str) -> List<Text> {
  entries(text).filter_map(entry => dates.write(dates.read(entry.dates) catch _ { return none }))
}

test "no part of a year that has a comma in it is taken for a card's date" {
  (separator, pad) = (each(",", ";", "\t"), each("", " "))
  year = each("1,066", "30,000 BC", "17,500 BC", "c. 17,500 BC", "32000–30,500 BC", "100,200")
  rest = each("", "{separator}{pad}Paleolithic")
  expect dates_added("Cave{separator}{pad}{year}{rest}").is_empty()
}

test "a school that starts with a number is kept, unless it could be the rest of the year" {
  (year, number) = (each("8", "79", "800", "1863"), each("9", "29", "291", "2910"))
  school = "{number}{each("", " Gallery")}"
  is_split = year.size <= 3 and number.size == 3
  expect dates_added("Opus 12,{year},{school}") == if is_split { [] } else { ["{year}"].list() }

  for cells in [
    "{year}, {school}",
    "{year} ,{school}",
    "\"{year}\",{school}",
    "{year},\"{school}\"",
  ] {
    expect entries("Opus 12,{cells}") == [Entry { title: "Opus 12", dates: year, school }]
  }

  card = Card { ..examples.event(year.to_int() else panic("it's a number")), school }
  expect entries(write([card])) == [Entry.of(card)]
}

test "a year in a note isn't taken for the date of a card whose short end runs backward" {
  typed = each("1895–05", "1598–02", "1545–20", "1518–4", "1895–00", "c. 1896-08")
  expect entries("Late works; {typed}; ; Moved, 1949")
    == [Entry { title: "Late works", dates: typed, note: "Moved, 1949" }]
}

// The cards that this list would make in an empty deck.
fn cards_made(text: Str) -> List<Entry> {
  var deck = Deck()
  _ = deck.add_all(read(text))
  deck.cards.map(card => Entry.of(card))
}

test "in any list, a ditto costs just its own line, and any other quoted cell may run on" (
  seed: u16,
) {
  var rng = random.new(seed), rows = List<Text>(), meant = List<Entry>()
  separator = [";", ",", "\t"][rng.below(3)]
  for i in 0..1 + rng.below(8) {
    (start, plain) = ("Work {i}|1600", Entry { title: "Work {i}", dates: "1600" })
    pad = ["", " ", "\u{a0}"][rng.below(3)]
    note = ["Cut\ndown", "Cut{separator}", "Cut\n\ndown{separator}", "\"\nCut", "\""][rng.below(5)]
    match rng.below(5) {
      0 => rows.push("{["", "Work {i}|", "{start}|", "{start}|Fog|"][rng.below(4)]}{pad}\"{pad}")
      1 => rows.push("{start}|\"Fog\nPainters\"|{pad}\"{pad}")
      2 => rows.push(pad)
      3 => {
        rows.push("{start}||\"{note.replace("\"", "\"\"")}\"")
        meant.push(Entry { ..plain, note: note.trim() })
      }
      else => {
        rows.push("{start}|Fog|Is 12\"")
        meant.push(Entry { ..plain, school: "Fog", note: "Is 12\"" })
      }
    }
  }

  list = rows.join(["\n", "\r\n"][rng.below(2)]).replace("|", separator)
  expect (list, cards_made(list)) == (list, meant)
}

const pieces: List<Text> = [
  "Fog", "\"", "\"", "\n", "\n", ",", ";", "\t", " ", "\u{a0}", "'", "=", "-", "Dates", "291",
  "\nHaze; 1600; Fog", "\nHaze\t1600\tFog",
]

fn draw_text(edit rng: random.Rng) -> Text {
  List.filled_by(rng.below(6), _ => pieces[rng.below(pieces.size)]).join("")
}

test "whatever her cards say, their download reads back the same" (seed: u16) {
  var rng = random.new(seed)
  for _ in 0..20 {
    var deck = Deck()
    for _ in 0..1 + rng.below(3) {
      deck.add(Entry {
        title: draw_text(edit rng),
        dates: ["800", "1895–1905", "447–432 BC"][rng.below(3)],
        school: draw_text(edit rng),
        note: draw_text(edit rng),
      }) catch _ {}
    }

    expect cards_made("\u{feff}{write(deck.cards)}") == deck.cards.map(card => Entry.of(card))
  }
}

test "headings don't take the next line with them" {
  expect cards_made("Title; Dates; \"\nWatch; 1642") == [Entry { title: "Watch", dates: "1642" }]
  expect read("Title; Dates; \"School\nWatch; 1642; \"\nSwing; 1767")
      .map(it => (it.number, it.breaks))
    == [(1, 1), (3, 0)]
}

test "a list under a download's headings may still have another separator" {
  expect cards_made("Title,Dates,School,Note\nWatch; 1642")
    == [Entry { title: "Watch", dates: "1642" }]
}

test "an error names its line in the whole list, after dittos and cells that run on" {
  before = "Watch; 1642; \"\n\nKiss; 1908; ; \"Gold\nleaf\"\n"
  expect read("{before}Haze; 1600; \"Fog\nMist; 1700") fails csv.ParseError {
    line: 5,
    kind: :unclosed_quote,
  }

  expect read("{before}Haze; 1600; \"Fog\nPainters\" too") fails csv.ParseError {
    line: 6,
    kind: :text_after_quote,
  }
}

test "only the start of a list can have byte-order marks before a quoted cell" {
  quoted = "\u{feff}\"Haze\"; 1600"
  expect entries("{each("", "\u{feff}")}{quoted}\n{quoted}").map(entry => entry.title)
    == ["Haze", "\u{feff}\"Haze\""]
}

test "a quotation mark after a byte-order mark in mid-list doesn't hide a later ditto" {
  items = read("Haze; 1600\n\u{feff}\"Mist; 1610\nWatch; 1642; \"")
  expect items.size == 3 and items[2].content == :refused(:ditto)
}
