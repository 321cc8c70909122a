import random
import test_tabs { BrowserTab, css, open_tab }
import ../scenes { saved }

with test_tabs

fn open_dialog(browser: Str = "") -> BrowserTab {
  tab = open_tab("/", browser: browser)
  tab.click("Enter my own dates")
  tab.click("Paste a list")
  tab
}

test "the good lines of a list are added, and she's told of the others first" {
  tab = open_dialog()
  expect tab.is_disabled("Add 0 cards")
  tab.type("List", "Olympia; 1863; Realism\n\nOLYMPIA; 1865\n; 1900\nThe Gleaners; 1857; realism")
  expect tab.texts(css(".problems > *")) == [
    "2 lines will be left out.",
    "Line 3: Another card has that title.",
    "Line 4: The card needs a title.",
  ]

  tab.click("Add 2 cards")
  expect tab.texts(css(".named strong")) == ["The Gleaners", "Olympia"]
  expect tab.count(css("td", text: "Realism")) == 2
}

test "a list isn't lost to a stray Escape" {
  tab = open_dialog()
  tab.type("List", "Olympia; 1863")
  tab.press("escape")
  tab.click("Paste a list")
  expect tab.value("List") == "Olympia; 1863"
}

test "however she leaves a list, each line is either a card or still there" {
  tab = open_dialog()
  tab.type("List", "Guernica; soon\nOlympia; 1863\nThe Kiss; later; ; \"Gold\nleaf\"")
  match each("Cancel", "Back", "another deck", "a file", "Add") {
    "Cancel" => tab.click("Cancel")
    "Back" => {
      tab.back()
      tab.forward()
    }
    "another deck" => {
      tab.press("escape")
      tab.type("Deck", "Invented history")
      tab.type("Deck", "My own cards")
    }
    "a file" => {
      tab.add_file("more.csv", "text/csv", "Haze,1900".bytes)
      tab.type(css("input[type=file]"), "more.csv")
      tab.click("Keep my list")
      tab.click("Cancel")
    }
    else => tab.click("Add 1 card")
  }

  added = tab.texts(css(".named strong"))
  tab.click("Paste a list")
  olympia = if added == ["Olympia"] { "" } else { "Olympia; 1863\n" }
  expect tab.value("List") == "Guernica; soon\n{olympia}The Kiss; later; ; \"Gold\nleaf\""
}

test "a file replaces her list if she agrees, and a list that's all added is cleared" {
  tab = open_dialog()
  tab.type("List", "Olympia; 1863")
  tab.add_file("more.csv", "text/csv", "Haze,1900".bytes)
  tab.type(css("input[type=file]"), "more.csv")
  tab.click("Replace it")
  tab.click("Add 1 card")
  expect tab.texts(css(".named strong")) == ["Haze"]
  tab.click("Paste a list")
  expect tab.value("List") == ""
}

test "a download has the mark that tells a spreadsheet that it's UTF-8" {
  tab = open_dialog()
  tab.type("List", "Café Prism; 1855-66")
  tab.click("Add 1 card")
  tab.click("Download")
  expect tab.downloads()[0].body
    == "\u{feff}Title,Dates,School,Note\r\nCafé Prism,1855–1866,,\r\n".bytes
}

test "a download can be opened in another browser, and a file that isn't text can't" {
  tab = open_dialog()
  tab.type("List", "Hill, Possibly; 447-432 BC; Fog; Gray")
  tab.click("Add 1 card")
  tab.click("Download")
  saved = tab.downloads()[0].body

  other = open_dialog(browser: "phone")
  other.add_file("cards.csv", "text/csv", saved)
  other.add_file("picture.csv", "text/csv", [0xff, 0xfe])
  other.type(css("input[type=file]"), "picture.csv")
  expect other.has_text(css("dialog [role=alert]"), "isn't UTF-8 text")
  other.type(css("input[type=file]"), "cards.csv")
  other.click("Add 1 card")
  expect other.texts(css(".named strong, .named small, .dates"))
    == ["Hill, Possibly", "Gray", "447–432 BC"]
}

test "a list's round hundreds are left out, and its other decades are added" {
  tab = open_dialog()
  refused = "Pietà; 1500s\nFauves; c. 1900s\nSupper; 1490s–1500s"
  tab.type("List", "{refused}\nStanze; 1510s\nDavid; 1500–09")
  expect tab.texts(css(".problems span")) == [1, 2, 3].map(line => {
    "Line {line}: That may be a decade or a century. Write the decade as 1500–09, and the century as 16th century."
  })

  tab.click("Add 2 cards")
  expect tab.texts(css(".dates")) == ["1500–1509", "1510–1519"]
  tab.click("Paste a list")
  expect tab.value("List") == refused
}

test "a line whose year has a comma in it is left out, and stays in the box" {
  tab = open_dialog()
  refused = "Chauvet,30,000 BC,Paleolithic"
  tab.type("List", "{refused}\nChauvet,30000 BC,Paleolithic\nOlympia,1863,291 Gallery")
  expect tab.texts(css(".problems span")) == [
    "Line 1: Write a year with no comma, as in 30000 BC. In a list, put a space before a school that starts with a number.",
  ]

  tab.click("Add 2 cards")
  expect tab.texts(css(".dates")) == ["30000 BC", "1863"]
  expect tab.count(css("td", text: "Paleolithic")) == 1
  expect tab.count(css("td", text: "291 Gallery")) == 1
  tab.click("Paste a list")
  expect tab.value("List") == refused
}

test "a line whose short end year runs backward is left out, and she's asked for it in full" {
  tab = open_dialog()
  refused = "Late; 1895–05\nEarly; 1595–06\nGates; 1896–08\nJuly; 1914-07\nCalling; 1598–02"
  tab.type("List", "{refused}\nLisa; 1503–06")
  expect tab.texts(css(".problems span")) == [1, 2, 3, 4, 5].map(line => {
    "Line {line}: That range would run backward. Write the end year in full, as in 1895–1905."
  })

  tab.click("Add 1 card")
  expect tab.texts(css(".dates")) == ["1503–1506"]
  tab.click("Paste a list")
  expect tab.value("List") == refused
}

const ditto_warning =
  "A quotation mark has nothing after it. If it's a ditto, write out what it stands for."

test "lines that end in ditto marks are left out with a warning, and stay in the box" {
  set_time_limit(120s)

  tab = open_dialog()
  (separator, before) = (each("; ", ",", "\t"), each("", "Baroque; "))
  dittos = "Watch; 1642; {before}\"\nMeninas; 1656; {before}\"".replace("; ", separator)
  tab.paste(
    "List",
    "Matthew; 1600; Baroque\n{dittos}\nSwing; 1767; Rococo".replace("; ", separator),
  )
  expect tab.texts(css(".problems > *"))
    == ["2 lines will be left out.", "Line 2: {ditto_warning}", "Line 3: {ditto_warning}"]

  tab.click("Add 2 cards")
  expect tab.texts(css(".named strong, tbody td:nth-child(3)"))
    == ["Matthew", "Baroque", "Swing", "Rococo"]
  tab.click("Paste a list")
  expect tab.value("List") == dittos and tab.is_disabled("Add 0 cards")
}

test "a single ditto costs only its own line" {
  tab = open_dialog()
  tab.type("List", "Matthew; 1600; Baroque\nWatch; 1642; \"\nMeninas; 1656; Baroque\nSwing; 1767")
  expect tab.texts(css(".problems span")) == ["Line 2: {ditto_warning}"]
  tab.click("Add 3 cards")
  expect tab.texts(css(".named strong")) == ["Matthew", "Meninas", "Swing"]
  tab.click("Paste a list")
  expect tab.value("List") == "Watch; 1642; \""
}

test "she's told which lines make one card, and its download gives the same cards" {
  tab = open_dialog()
  tab.type("List", "Watch,1642,Baroque,\"Cut down\nin 1715\"\nSwing,1767,Rococo")
  expect tab.texts(css(".joins > *")) == ["Lines 1 and 2 make one card."]
  tab.click("Add 2 cards")
  expect saved(tab).cards.map(card => card.note) == ["Cut down\nin 1715", ""]
  tab.click("Download")

  other = open_dialog(browser: "phone")
  other.add_file("cards.csv", "text/csv", tab.downloads()[0].body)
  other.type(css("input[type=file]"), "cards.csv")
  expect other.texts(css(".joins > *")) == ["Lines 2 and 3 make one card."]
  other.click("Add 2 cards")
  expect saved(other).cards == saved(tab).cards
}

const endings: List<Text> = [
  "", "; Fog", "; \"", "; Fog; \" ", "; \"Fog", "; Fog\"", "; \"; Gray", "; \"Fog\"", "; \"\"",
  "; ; \"Gray; \"", "; \"\"\"",
]

// The numbers in what the box says.
fn numbers_in(said: Str) -> List<Int> { said.words().list().filter_map(word => word.to_int()) }

test "each line of any list is a card, or else the box says that it's left out or joined" {
  set_time_limit(240s)

  tab = open_dialog()
  var rng = random.new(1), joined_in_all = 0
  for _ in 0..150 {
    lines = List.filled_by(2 + rng.below(5), i => {
      "Work {i}; {["1500", "1600", "soon"][rng.below(3)]}{endings[rng.below(endings.size)]}"
    })

    list = lines.join("\n").replace("; ", ["; ", ",", "\t"][rng.below(3)])
    tab.type("List", list)
    if tab.is_visible("Nothing here can be added yet.") { continue }

    [added] = numbers_in(tab.texts(css("dialog .primary"))[0]) else panic("it has a count")
    left_out = tab.texts(css(".problems strong")).sum(said => numbers_in(said)[0])
    joined = tab.texts(css(".joins > *")).sum(said => numbers_in(said)[1] - numbers_in(said)[0])
    expect (list, added + left_out + joined) == (list, lines.size)
    joined_in_all += joined
  }

  expect joined_in_all >= 20
}

test "every card that's made of several lines is listed, and one that's refused names them all" {
  tab = open_dialog()
  notes = List.filled_by(6, i => "Work {i}; 1600; ; \"Cut\ndown\"").join("\n")
  tab.type("List", "Kiss; soon; ; \"Gold\nleaf\"\nWatch; 1642; ; \"Cut\n\ndown\"\n{notes}")
  expect tab.texts(css(".problems strong")) == ["2 lines will be left out."]
  expect tab.has_text(css(".problems span"), "Lines 1 and 2: Write the dates as")
  joins = tab.texts(css(".joins > *"))
  expect joins[0] == "Lines 3 to 5 make one card."
  expect joins[1..]
    == [6, 8, 10, 12, 14, 16].map(line => "Lines {line} and {line + 1} make one card.")
}

test "the box counts every line that's left out, and gives reasons for the first five" {
  tab = open_dialog()
  refused =
    "Gates; 1500s\nLate works; 1895–05\nChauvet; 30,000 BC\nWatch; soon; \"\n; 1642\nMeninas; soon"
  tab.type("List", "{refused}\nSwing; 1767\nSWING; 1768")
  expect tab.texts(css(".problems > *")) == [
    "7 lines will be left out.",
    "Line 1: That may be a decade or a century. Write the decade as 1500–09, and the century as 16th century.",
    "Line 2: That range would run backward. Write the end year in full, as in 1895–1905.",
    "Line 3: Write a year with no comma, as in 30000 BC. In a list, put a space before a school that starts with a number.",
    "Line 4: {ditto_warning}",
    "Line 5: The card needs a title.",
  ]

  tab.click("Add 1 card")
  expect tab.texts(css(".named strong")) == ["Swing"]
  tab.click("Paste a list")
  expect tab.value("List") == "{refused}\nSWING; 1768"
}

test "nothing can be added while a quote is left open" {
  tab = open_dialog()
  tab.type("List", "Matthew; 1600\nWatch; 1642; \"Baroque\nSwing; 1767")
  expect tab.texts(css(".problems > *"))
    == ["Nothing here can be added yet.", "a quote isn't closed, on line 2"]

  tab.type("List", "Matthew; 1600\nWatch; 1642; \"Baroque\"\nSwing; 1767")
  tab.click("Add 3 cards")
  expect tab.texts(css(".named strong")) == ["Matthew", "Watch", "Swing"]
}
