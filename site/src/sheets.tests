// What the tests of appraisals, misdated schools and the margin share.
import test_tabs { BrowserTab, css }
import ./paintings { deposition, matthew, neck, swing, venus, watch }
import ./rules/card { Card }
import ./rules/examples { guessed }
import ./scenes { card_named, dated, open_own_deck }

// For appraisals, Supper is a period, Watch has a note, and Baroque has enough cards to be
// misdated.
pub const collection: List<Card> = [
  dated("Supper", 1495, to: 1498, rights: 2),
  deposition,
  neck,
  venus,
  matthew,
  Card { ..watch, note: "A militia sets out." },
  dated("Meninas", 1656, school: "Baroque", rights: 2),
  swing,
]

pub fn open_appraisal(cards: [Card] = collection) -> BrowserTab {
  tab = open_own_deck(cards)
  tab.click("Appraise dates")
  tab
}

pub fn asked(tab: BrowserTab) -> List<Text> { tab.texts(css(".sheet .title")) }

pub fn claimed(tab: BrowserTab, title: Str) -> Text {
  tab.texts(css(".claim b"))[asked(tab).find(title) else panic("it's on the sheet")]
}

// Types these years, and a true one for each other card.
pub fn fill(tab: BrowserTab, years: [(Str, Str)] = []) {
  for title in asked(tab) {
    given = years.first_where(((name, _)) => name == title)?.1
    tab.type("Your year for {title}", given else "{card_named(tab, title).span.from}")
  }
}

pub fn finish_sheet(tab: BrowserTab, years: [(Str, Str)] = []) {
  fill(tab, years: years)
  tab.click("Check the sheet")
}

// The texts of this part of a card's result.
pub fn result(tab: BrowserTab, title: Str, part: Str) -> List<Text> {
  at = tab.texts(css(".results .title")).find(title) else panic("it's on the sheet")
  tab.texts(css(".results li:nth-child({at + 1}) {part}"))
}

pub const baroque_early: List<(Str, Str)> = [
  ("Matthew", "1530"), ("Watch", "1582"), ("Meninas", "1576"),
]

pub fn misdated(tab: BrowserTab) -> List<Text> { tab.texts(css(".misdated :is(h2, p)")) }

// Each card has two right answers, and a year that's this much too late.
pub fn two_thousand_late(years: Int) -> List<Card> {
  List.filled_by(2000, i => {
    card = dated("Work {i}", 1000 + i / 2, school: "School {i / 25}", rights: 2)
    guessed(Card { ..card, id: i }, card.span.from + years)
  })
}
