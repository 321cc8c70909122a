import test_tabs { BrowserTab, css, open_tab }
import ./rules/card { Card }
import ./rules/examples { SavedDeck }
import ./rules/invented
import ./scenes { dated, hand, open_invented_deck, open_round, play, posts, progress, row, saved }

with test_tabs

test "the invented history starts by showing four cards with their dates, even after a reload" {
  tab = open_tab("/")
  tab.click("Try an invented art history")
  expect tab.is_visible("Meet 4 new cards") and tab.count(css(".date")) == 4
  titles = tab.texts(css(".title"))
  tab.reload()
  expect tab.texts(css(".title")) == titles
}

// Plays whatever row comes next, as someone who knows Orrevane by heart.
fn play_perfectly(tab: BrowserTab) {
  years = Map.of(invented.orrevane().cards, card => (card.title, card.span.middle()))
  if tab.is_visible("Hide the dates") { tab.click("Hide the dates") }
  for title in hand(tab) {
    tab.press("{row(tab).count(other => years[other] < years[title]) + 1}")
  }

  tab.click("Check the row")
}

test "clean rows earn anchors, which are then pinned, and the gaps close" {
  tab = open_tab("/")
  tab.click("Try an invented art history")
  play_perfectly(tab)
  learned = tab.texts(css(".title"))
  tab.click("Next row")
  play_perfectly(tab)
  expect progress(tab) == ["4 of 48 anchored", "Closeness 1 of 8"]

  tab.click("Next row")
  play_perfectly(tab)
  expect tab.texts(css(".pinned .title")) == learned
  expect progress(tab) == ["4 of 48 anchored", "Closeness 2 of 8"]
}

test "one mistake holds the gaps, and two open them" {
  for (digits, closeness) in [("24", "Closeness 3 of 8"), ("41", "Closeness 2 of 8")] {
    tab = open_round(posts(), [dated("Lark", 1450), dated("Wren", 1650)])
    play(tab, digits)
    expect progress(tab) == ["3 of 5 anchored", closeness]
    tab.close()
  }
}

test "a double click on Next row doesn't hide the new cards' dates" {
  tab = open_tab("/")
  tab.click("Try an invented art history")
  play_perfectly(tab)
  tab.click("Next row")
  play_perfectly(tab)
  tab.double_click("Next row")
  expect tab.is_visible("Meet 4 new cards")
}

test "a digit does nothing to the row while another screen is open" {
  tab = open_round(posts(), [dated("Lark", 1450)])
  tab.click("Timeline")
  tab.press("1")
  tab.click("Drill")
  expect hand(tab) == ["Lark"]
}

test "a saved round whose anchor has since been missed is refused, and she's told" {
  good = open_round(posts(), [dated("Lark", 1450)])
  deck = saved(good, shelf: :invented)
  expect good.count(css(".alert")) == 0
  good.close()

  var cards = copy deck.cards
  cards[0].answers = [:right, :doubted]
  tab = open_invented_deck(SavedDeck { cards, stage: deck.stage })
  expect tab.has_text(css(".alert"), "couldn't be read") and row(tab).is_empty()
}

test "a tab keeps its deck whichever another opens, and a new tab starts with the latest" {
  set_time_limit(120s)

  (tab, other) = (open_tab("/"), open_tab("/"))
  tab.type("Deck", Shelf.all[each(0..3)].label)
  for screen in Screen.all {
    tab.click(screen.label)
    before = tab.screen()
    for theirs in Shelf.all {
      other.type("Deck", theirs.label)
      expect tab.screen() == before
    }
  }

  expect open_tab("/").value("Deck") == other.value("Deck")
}

// A deck may have thousands of dots, and the Cards screen lists all that their tooltips say.
test "the keys can reach every tooltip but a dot's" {
  tab = open_tab("/")
  tab.type("Deck", "A sample trainee")
  expect tab.count(css("[data-tip]")) > 0
  for screen in Screen.all {
    tab.click(screen.label)
    unreachable = tab.count(css("[data-tip]:not(.dot, a, button, [tabindex='0'])"))
    expect (screen, unreachable) == (screen, 0)
  }
}

test "every screen fits a phone, and the hand stays above the nav" {
  tab = open_tab("/")
  tab.resize(360, 640)
  expect not tab.overflows_horizontally(css("html"))
  tab.type("Deck", "A sample trainee")
  for step in ["Timeline", "Cards", "Drill", "Rebuild Harbor School", "Hide the dates"] {
    tab.click(step)
    expect (step, tab.overflows_horizontally(css("html"))) == (step, false)
  }

  next = tab.bounding_box(css(".next"))
  expect next.y + next.height <= tab.bounding_box(css("nav")).y
}

test "nothing that she presses makes the page panic" {
  set_time_limit(120s)

  tab = open_tab("/")
  tab.type("Deck", each("Invented history", "My own cards", "A sample trainee"))
  tab.run_random_steps(60)
}

test "a deck of two thousand cards can be pasted, drilled and drawn" {
  set_time_limit(120s)

  tab = open_tab("/")
  tab.click("Enter my own dates")
  tab.click("Paste a list")
  tab.paste(
    "List",
    List.filled_by(2000, i => "Work {i}; {1000 + i / 2}; School {i / 25}").join("\n"),
  )
  tab.click("Add 2,000 cards")
  tab.click("Drill")
  tab.click("Deal a row of my cards")
  play(tab, "1111")
  tab.click("Timeline")
  expect tab.is_visible("0 of 2,000 cards anchored, after 1 row.")
  expect tab.count(css(".track .dot")) == 2000
}

test "only the cards that she hasn't met are shown before a row" {
  cards: List<Card> = [dated("Lark", 1450, rights: 1), dated("Wren", 1650)]
  tab = open_invented_deck(SavedDeck { cards, is_invented: true })
  tab.click("Try an invented art history")
  expect tab.is_visible("Meet 1 new card") and tab.texts(css(".title")) == ["Wren"]
}
