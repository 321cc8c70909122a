// What the page tests share: ways to start in the middle of things, to play, and to read back.
import json
import test_tabs { BrowserTab, css, open_blank_tab }
import ./library { Shelf }
import ./rules/card { Card }
import ./rules/deck { Deck, Stage }
import ./rules/examples { SavedDeck, round_with }
import ./rules/round { Purpose, Round }
import ./rules/span { Span, Year }

pub fn dated(title: Str, from: Year, to: Year? = none, school: Str = "", rights: Size = 0) -> Card {
  span = Span { from, to: to else from }
  Card {
    id: from + 10_000 * (span.to - from),
    title,
    span,
    school,
    answers: List.filled(rights, :right),
  }
}

pub fn posts() -> List<Card> {
  [dated("Oak", 1500, rights: 2), dated("Elm", 1600, rights: 2), dated("Ash", 1700, rights: 2)]
}

// Where the browser keeps this deck.
pub fn slot(shelf: Shelf) -> Text { "anchors.{shelf.name}" }

// Opens the page on this deck, with `text` as what was saved for it.
pub fn open_saved(shelf: Shelf, text: Str) -> BrowserTab {
  tab = open_blank_tab()
  tab.store(:local, "anchors.shelf", "\"{shelf.name}\"")
  tab.store(:local, slot(shelf), text)
  tab.resize(1280, 900)
  tab.visit("/")
  tab
}

pub fn open_invented_deck(deck: SavedDeck) -> BrowserTab {
  open_saved(:invented, json.encode(deck))
}

pub fn open_own_deck(cards: [Card]) -> BrowserTab {
  open_saved(:own, json.encode(Deck(cards: cards)))
}

// Opens a round with this hand, in an invented deck that also has the `others`.
pub fn open_round(anchors: [Card], hand: [Card], others: [Card] = []) -> BrowserTab {
  open_invented_deck(SavedDeck {
    cards: anchors + hand + others,
    level: 3,
    stage: Stage.placing(Round(:drill, anchors, hand)),
  })
}

pub fn saved(tab: BrowserTab, shelf: Shelf = :own) -> Deck {
  json.decode<Deck>(tab.stored(:local, slot(shelf)) else panic("it was saved"))
}

// One of her own cards, as it's saved.
pub fn card_named(tab: BrowserTab, title: Str) -> Card {
  saved(tab).cards.first_where(card => card.title == title) else panic("it's in the deck")
}

pub fn row(tab: BrowserTab) -> List<Text> { tab.texts(css(".row-cards .title")) }

pub fn hand(tab: BrowserTab) -> List<Text> { tab.texts(css(".hand-cards .title")) }

// Presses a gap's digit for each card in the hand, and checks the row.
pub fn play(tab: BrowserTab, digits: Str) {
  for digit in digits.chars { tab.press("{digit}") }
  tab.click("Check the row")
}

// Places the hand so that the row's titles come in this order, and checks it.
pub fn finish(tab: BrowserTab, order: Str) {
  for title in hand(tab) {
    (earlier, some(_)) = order.cut_text(title) else panic("it's in the order")
    tab.press("{row(tab).count(other => earlier.contains(other)) + 1}")
  }

  tab.click("Check the row")
}

// Deals a row of just these of her own cards, and finishes it in this order.
pub fn drill(tab: BrowserTab, order: Str, purpose: Purpose = :drill) {
  cards = order.words().list().map(title => card_named(tab, title))
  var deck = json.decode<SavedDeck>(json.encode(saved(tab)))
  deck.stage = Stage.placing(round_with(cards, margin: saved(tab).margin, purpose: purpose))
  tab.store(:local, slot(:own), json.encode(deck))
  tab.reload()
  finish(tab, order)
  expect tab.texts(css(".marked .title")).join(" ") == order
}

// Fills in the form on the Cards screen, and sends it. With no `school`, that's left as it is.
pub fn add(tab: BrowserTab, title: Str, dates: Str, school: Str? = none) {
  if school is some(name) { tab.type("School (optional)", name) }
  tab.type("Event or period", title)
  tab.type("When", dates)
  tab.click("Add card")
}

pub fn verdicts(tab: BrowserTab) -> List<Text> {
  tab.texts(css(".verdict")).filter(text => text != "")
}

// Each shift's heading, its figures and any second reading.
pub fn notice(tab: BrowserTab) -> List<Text> {
  tab.texts(css(".shift h2, .shift p, .shift div small"))
}

pub fn progress(tab: BrowserTab) -> List<Text> { tab.texts(css(".progress > span")) }
