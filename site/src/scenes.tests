// Ways for the page tests to start in the middle of things.
import json
import test_tabs { BrowserTab, css, open_blank_tab }
import ./rules/card { Card }
import ./rules/deck { Deck }
import ./rules/round { Purpose, Round }
import ./rules/span { Span, Year }

pub fn dated(title: Str, from: Year, to: Year? = none, school: Str = "", rights: Size = 0) -> Card {
  span = Span { from, to: to else from }
  Card {
    id: from + 10_000 * (span.to - from),
    title,
    span,
    school,
    answers: List.filled(rights, :right),
  }
}

pub fn open_with(saved: Str) -> BrowserTab {
  tab = open_blank_tab()
  tab.store(:local, "anchors.invented", saved)
  tab.resize(1280, 900)
  tab.visit("/")
  tab
}

// Opens a round with this hand, in a deck that also has the `others`.
pub fn open_round(
  anchors: [Card],
  hand: [Card],
  others: [Card] = [],
  level: Int = 3,
) -> BrowserTab {
  cards = json.encode(anchors + hand + others)
  round = json.encode(Round(Purpose.drill, anchors, hand))
  open_with(
    `{"next_id":5000,"level":` + "{level},\"cards\":{cards},\"stage\":\{\"placing\":{round}}}"
  )
}

pub fn posts() -> List<Card> {
  [dated("Oak", 1500, rights: 2), dated("Elm", 1600, rights: 2), dated("Ash", 1700, rights: 2)]
}

pub fn row(tab: BrowserTab) -> List<Text> { tab.texts(css(".row-cards .title")) }

pub fn hand(tab: BrowserTab) -> List<Text> { tab.texts(css(".hand-cards .title")) }

// Presses a gap's digit for each card in the hand, and checks the row.
pub fn play(tab: BrowserTab, digits: Str) {
  for digit in digits.chars { tab.press("{digit}") }
  tab.click("Check the row")
}

// These are for a deck of her own.
pub fn saved(tab: BrowserTab) -> Deck {
  json.decode<Deck>(tab.stored(:local, "anchors.own") else panic("it was saved"))
}

pub fn card_named(tab: BrowserTab, title: Str) -> Card {
  saved(tab).cards.first_where(card => card.title == title) else panic("it's in the deck")
}

pub fn open_deck(cards: [Card]) -> BrowserTab {
  tab = open_blank_tab()
  tab.store(:local, "anchors.shelf", `"own"`)
  tab.store(:local, "anchors.own", json.encode(Deck(cards: cards)))
  tab.resize(1280, 900)
  tab.visit("/")
  tab
}

// Places the hand so that the row's titles come in this order, and checks it.
pub fn finish(tab: BrowserTab, order: Str) {
  for title in hand(tab) {
    (earlier, _) = order.cut_text(title)
    tab.press("{row(tab).count(other => earlier.contains(other)) + 1}")
  }

  tab.click("Check the row")
}

// Deals a drill of just these cards, with the anchors pinned, and finishes it in this order.
pub fn drill(tab: BrowserTab, order: Str, purpose: Purpose = :drill) {
  cards = order.words().list().map(title => card_named(tab, title))
  deck = saved(tab)
  anchors = cards.filter(it => it.is_anchor(deck.margin))
  round = Round(purpose, anchors, cards.filter(it => not anchors.has(it)))
  settings = "\"level\":{deck.level},\"margin\":{json.encode(deck.margin)}"
  progress = "{settings},\"rounds\":{deck.rounds},\"cards\":{json.encode(deck.cards)}"
  tab.store(:local, "anchors.own", "\{{progress},\"stage\":\{\"placing\":{json.encode(round)}}}")
  tab.reload()
  finish(tab, order)
  expect tab.texts(css(".marked .title")).join(" ") == order
}
