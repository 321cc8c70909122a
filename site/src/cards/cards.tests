import json
import test_tabs { BrowserTab, css, open_tab, wait }
import ../paintings { open_shifted, paintings }
import ../rules/card { Card }
import ../rules/examples { SavedDeck }
import ../scenes { add, dated, hand, notice, open_saved, play }

with test_tabs

fn open_form() -> BrowserTab {
  tab = open_tab("/")
  tab.click("Enter my own dates")
  tab
}

fn titles(tab: BrowserTab) -> List<Text> { tab.texts(css(".named strong")) }

// Two cards, with one clean row played.
fn practiced() -> BrowserTab {
  tab = open_form()
  add(tab, "Olympia", "1863")
  add(tab, "Parthenon", "447-432 BC")
  tab.click("Drill these cards")
  tab.click("Deal a row of my cards")
  play(tab, if hand(tab)[0] == "Olympia" { "11" } else { "12" })
  tab.click("Cards")
  tab
}

test "cards are listed by date, and the school stays for the next one" {
  tab = open_form()
  tab.type("School (optional)", "Realism")
  tab.type("When", "1850s")
  expect tab.texts(css(".reading")) == ["Read as 1850–1859"]
  add(tab, "Olympia", "1863")
  add(tab, "Parthenon", "447-432 BC")
  add(tab, "Book of Kells", "c. 800")
  expect titles(tab) == ["Parthenon", "Book of Kells", "Olympia"]
  expect tab.texts(css(".dates")) == ["447–432 BC", "795–805", "1863"]
  expect tab.value("School (optional)") == "Realism" and tab.value("When") == ""
  expect tab.is_focused("Event or period")
}

test "Enter adds the card" {
  tab = open_form()
  tab.type("Event or period", "Olympia")
  tab.type("When", "1863")
  tab.type("School (optional)", "Realism")
  tab.press_in("When", "enter")
  expect tab.texts(css(".named strong, .dates, tbody td:nth-child(3)"))
    == ["Olympia", "1863", "Realism"]
}

test "a card that's refused says why, and keeps what was typed" {
  tab = open_form()
  add(tab, "Olympia", "1865-1863")
  expect tab.has_text(css("form [role=alert]"), "Write the dates as")
  expect tab.value("Event or period") == "Olympia"
  add(tab, "Olympia", "1863")
  add(tab, "olympia", "1900")
  expect tab.is_visible("Another card has that title.") and titles(tab) == ["Olympia"]
}

test "one card isn't enough to drill" {
  tab = open_form()
  add(tab, "Olympia", "1863")
  tab.click("Drill")
  expect tab.is_visible("A timeline needs at least two cards")
}

test "an edit can be canceled, and new dates clear the card's answers" {
  tab = practiced()
  tab.click("Edit Olympia")
  tab.type(css("dialog [aria-label=When]"), "1865")
  expect tab.is_visible("Read as 1865. This clears its answers.")
  tab.click("Cancel")
  expect tab.texts(css(".standing")) == ["Right once", "Right once"]

  tab.click("Edit Olympia")
  expect tab.value(css("dialog [aria-label=When]")) == "1863"
  tab.type(css("dialog [aria-label=When]"), "1865")
  tab.click("Save")
  expect tab.texts(css(".dates, .standing"))
    == ["447–432 BC", "Right once", "1865", "Not yet tried"]
}

test "a removal can be undone, even from another deck" {
  tab = practiced()
  tab.click("Remove Olympia")
  expect titles(tab) == ["Parthenon"]
  tab.type("Deck", "Invented history")
  tab.click("Undo")
  expect tab.has_text(css("hgroup"), "48 cards") and tab.count(css(".actions")) == 0
  tab.type("Deck", "My own cards")
  expect titles(tab) == ["Parthenon", "Olympia"]
  expect tab.texts(css(".standing")) == ["Right once", "Right once"]
}

test "starting over asks first, and keeps the cards" {
  tab = practiced()
  tab.click("Start over")
  tab.press("escape")
  expect tab.texts(css(".standing")) == ["Right once", "Right once"]
  tab.click("Start over")
  tab.click("Forget my answers")
  expect tab.texts(css(".standing")) == ["Not yet tried", "Not yet tried"]
}

test "two tabs can add cards in turn without losing any" {
  tab = open_form()
  other = open_tab("/?screen=cards")
  other.type("Event or period", "Olympia")
  add(tab, "Olympia", "1863")
  other.type("When", "1865")
  other.click("Add card")
  expect other.is_visible("Another card has that title.")
  add(other, "Guernica", "1937")
  expect titles(tab) == ["Olympia", "Guernica"]
}

test "a list that she's typing isn't lost when another tab opens a different deck" {
  tab = open_form()
  tab.click("Paste a list")
  tab.type("List", "Olympia; 1863")
  open_tab("/").type("Deck", "Invented history")
  tab.click("Add 1 card")
  expect titles(tab) == ["Olympia"]
}

test "giving a card a school doesn't undo the date that another tab has corrected" {
  tab = open_form()
  add(tab, "Olympia", "1836")
  tab.click("Edit Olympia")
  other = open_tab("/?screen=cards")
  other.click("Edit Olympia")
  other.type(css("dialog [aria-label=When]"), "1863")
  other.click("Save")
  tab.type(css("dialog [role=combobox]"), "Realism")
  tab.click("Save")
  expect tab.texts(css(".dates")) == ["1863"]
}

test "when two tabs edit a card, each field ends up as it was last changed" {
  set_time_limit(120s)

  fields = ["Olympia", "1863", "Realism", "Shown"].map(hint => "dialog [placeholder^='{hint}']")
  (tab, other) = (open_form(), open_tab("/?screen=cards"))
  add(tab, "1000", "1000")
  var expected: List<Text> = ["1000", "1000", "", ""]
  for turn in 0..16 {
    for it in [tab, other] { it.click(css("button[aria-label^=Edit]")) }

    for (it, field, year) in [(other, turn / 4, 1100 + turn), (tab, turn % 4, 1200 + turn)] {
      it.type(css(fields[field]), "{year}")
      it.press("enter")
      expected[field] = "{year}"
    }

    tab.click(css("button[aria-label^=Edit]"))
    expect fields.map(field => tab.value(css(field))) == expected
    tab.click("Cancel")
  }
}

test "a search finds a year before the era" {
  tab = practiced()
  tab.type("Search", "447")
  wait(1s)
  expect titles(tab) == ["Parthenon"]
}

test "a search finds a card by each word that's shown for it, and not by what's hidden" {
  tab = open_form()
  add(tab, "Olympia", "1863")
  tab.type("School (optional)", "Classical")
  tab.type("Note (optional)", "Marble")
  add(tab, "Parthenon", "447-432 BC")
  shown = tab.texts(css("tbody tr"))[0]
  for word in ["Parthenon", "Marble", "447", "432", "BC", "Classical", "446", "431"] {
    tab.type("Search", word)
    wait(1s)
    expect (word, titles(tab).join(""))
      == (word, if shown.contains(word) { "Parthenon" } else { "" })
  }
}

test "two cards that were saved with one id are both listed, and can be removed separately" {
  twins = [Card { ..dated("Olympia", 1863), id: 1 }, Card { ..dated("Guernica", 1937), id: 1 }]
  tab = open_saved(:own, json.encode(SavedDeck { cards: twins }))
  tab.click("Cards")
  expect titles(tab) == ["Olympia", "Guernica"]
  tab.click("Remove Olympia")
  tab.reload()
  expect titles(tab) == ["Guernica"]
}

test "a round hundred with an s is refused, and she's shown how to write either meaning" {
  tab = open_form()
  for dates in ["1500s", "c. 1900s", "1490s–1500s"] {
    add(tab, "Olympia", dates)
    expect titles(tab).is_empty()
    expect tab.has_text(
      css("form [role=alert]"),
      "decade as 1500–09, and the century as 16th century",
    )
  }

  add(tab, "Stanze", "1510s")
  add(tab, "David", "1500–09")
  expect tab.texts(css(".dates")) == ["1500–1509", "1510–1519"]
}

test "a school's capitals can be corrected, and a new card takes the spelling in use" {
  tab = open_form()
  tab.type("School (optional)", "realism")
  add(tab, "Olympia", "1863")
  add(tab, "The Gleaners", "1857")
  tab.click("Edit Olympia")
  tab.type(css("dialog [role=combobox]"), "Realism")
  if each(true, false) { tab.click("Save") } else { tab.press("enter") }
  add(tab, "The Stone Breakers", "1849")
  expect tab.texts(css("tbody td:nth-child(3)")) == ["Realism", "Realism", "Realism"]
}

test "a short end year that runs backward is refused, and she's asked for it in full" {
  tab = open_form()
  for dates in ["1895–05", "1595–06", "1896–08", "1914-07", "1598–02"] {
    add(tab, "Late works", dates)
    expect titles(tab).is_empty()
    expect tab.has_text(css("form [role=alert]"), "Write the end year in full")
  }

  add(tab, "Late works", "1895–1905")
  expect tab.texts(css(".dates")) == ["1895–1905"]
}

test "a card that has several faults is told of its title, then its dates, and last of a repeat" {
  tab = open_form()
  add(tab, "Watch", "1642")
  for (title, dates, said) in [
    ("", "soon", "The card needs a title."),
    ("Watch", "soon", "Write the dates as 1520,"),
    ("Gates", "1590s–00s", "Write the end year in full"),
    ("Gates", "1500s–45", "That may be a decade or a century."),
    ("Gates", "1,520–05", "Write a year with no comma"),
  ] {
    add(tab, title, dates)
    expect tab.has_text(css("form [role=alert]"), said) and titles(tab) == ["Watch"]
  }
}

fn standing(tab: BrowserTab, title: Str) -> Text {
  tab.texts(css(".standing"))[titles(tab).find(title) else panic("it's listed")]
}

test "a removal can't be undone once another card has taken the title" {
  tab = open_shifted(paintings)
  expect notice(tab)[1].contains("by 107 years")
  tab.click("Cards")
  tab.click("Remove Watch")
  add(tab, "watch", "1700")
  tab.click("Undo")
  expect tab.screen().contains("Watch can't be put back. Another card has that title.")
  expect titles(tab).size == 7 and standing(tab, "watch") == "Not yet tried"
  tab.click("Timeline")
  expect notice(tab).is_empty()
}

test "saving an edit to a card that another tab has removed adds it again, untried" {
  tab = open_shifted(paintings)
  tab.click("Cards")
  tab.click("Edit Supper")
  tab.type(css("dialog [placeholder^=Shown]"), "In Milan")
  open_tab("/?screen=cards").click("Remove Supper")
  expect titles(tab).size == 6
  tab.click("Save")
  expect titles(tab).size == 7
  expect tab.texts(css("tbody tr:first-child :is(strong, small, .dates, .standing)"))
    == ["Supper", "In Milan", "1498", "Not yet tried"]
}
