// Appraisals and what comes of her years, followed through the page.
import test_tabs { BrowserTab, css, open_tab }
import ./rules/card { Card }
import ./rules/examples { guessed }
import ./scenes { card_named, dated, open_deck, open_round, play }

with test_tabs

const paintings: List<Card> = [
  dated("Supper", 1495, to: 1498, rights: 2),
  dated("Deposition", 1528, school: "Mannerism"),
  dated("Neck", 1535, school: "Mannerism"),
  dated("Venus", 1545, school: "Mannerism"),
  dated("Matthew", 1600, school: "Baroque", rights: 2),
  Card { ..dated("Watch", 1642, school: "Baroque", rights: 2), note: "A militia sets out." },
  dated("Meninas", 1656, school: "Baroque", rights: 2),
  dated("Swing", 1767, rights: 2),
]

fn open_appraisal(cards: [Card] = paintings) -> BrowserTab {
  tab = open_deck(cards)
  tab.click("Appraise dates")
  tab
}

fn asked(tab: BrowserTab) -> List<Text> { tab.texts(css(".sheet .title")) }

fn claimed(tab: BrowserTab, title: Str) -> Text {
  tab.texts(css(".claim b"))[asked(tab).find(title) else panic("it's on the sheet")]
}

// Types these years, and a true one for each other card.
fn fill(tab: BrowserTab, years: [(Str, Str)] = []) {
  for title in asked(tab) {
    given = years.first_where(((name, _)) => name == title)?.1
    tab.type("Your year for {title}", given else "{card_named(tab, title).span.from}")
  }
}

test "a card that only its year bars says so after a row, on the Timeline and in the list" {
  hand = [guessed(dated("Watch", 1642, rights: 1), 1700), guessed(dated("Lark", 1450), 1700)]
  tab = open_round([], hand, others: [guessed(dated("Oak", 1500, rights: 2), 1400)])
  expect tab.has_text(css("hgroup p"), "wrong years bar the cards that you know")
  play(tab, "11")
  expect tab.texts(css(".remarks p")) == ["Barred only by its year: Watch"]

  tab.click("Timeline")
  expect tab.is_visible("0 of 3 cards anchored, after 1 row.")
  expect tab.count(css("[aria-label='Watch, 1642: Barred only by its year']")) == 1
  tab.click("Cards")
  expect tab.texts(css(".standing"))
    == ["Right once", "Barred only by its year", "Barred only by its year"]
}

test "an appraisal starts from the Drill or Timeline, and shows no true date or note" {
  tab = open_deck(paintings)
  if each(false, true) { tab.click("Deal a row of my cards") }
  tab.click(each("Drill", "Timeline"))
  tab.click("Appraise dates")
  expect asked(tab).sorted() == ["Matthew", "Meninas", "Supper", "Swing", "Watch"]
  expect (claimed(tab, "Watch").to_int() else 0) is 1442..=1542 | 1642 | 1742..=1842
  expect tab.count(css(".date, .pin")) == 0 and not tab.screen().contains("militia")
}

test "a recent card is never claimed in the future" {
  tab = open_appraisal(cards: List.filled_by(6, i => dated("Work {i}", 2015 + i, rights: 1)))
  for _ in 0..5 {
    claims = tab.texts(css(".claim b"))
    expect claims.size == 6 and claims.all(year => year <= "2020")
    tab.click("New appraisal")
  }
}

test "with no tried card, she's told why there's nothing to appraise" {
  tab = open_tab("/")
  tab.click(each("Drill", "Timeline"))
  tab.click("Appraise dates")
  expect tab.has_text(css(".toast"), "nothing to appraise yet, since you haven't tried a card")
  expect asked(tab).is_empty()
}

test "anything but a single year is refused, and the sheet can't be checked without one" {
  tab = open_appraisal()
  expect tab.is_visible("5 cards have no year yet.")
  fill(tab)
  for text in ["1640s", "1640–45", "0", ""] {
    tab.type("Your year for Watch", text)
    expect tab.is_disabled("Check the sheet") and tab.is_visible("1 card has no year yet.")
    expect tab.count(css(".refusal")) == Int(text != "")
  }

  tab.type("Your year for Watch", "1640s")
  tab.click("Accept {claimed(tab, "Watch")} for Watch")
  expect tab.value("Your year for Watch") == "" and not tab.is_disabled("Check the sheet")
}

test "a whole sheet can be answered and checked by the keys" {
  tab = open_appraisal()
  titles = asked(tab)
  claims = titles.map(title => claimed(tab, title))
  for key in ["enter", "1", "7", "s", "enter"] { tab.press(key) }
  expect tab.is_focused("Your year for {titles[1]}")

  for key in ["backspace", "0", "0", "enter", "enter", "enter", "enter", "enter"] { tab.press(key) }
  expect titles.map(title => "{card_named(tab, title).estimate?.year else 0}")
    == claims[..1] + ["1700"] + claims[2..]
}

test "a half-answered sheet is the same after a reload" {
  tab = open_appraisal()
  tab.click("Accept {claimed(tab, "Swing")} for Swing")
  tab.type("Your year for Watch", "1700")
  tab.type("Your year for Supper", "1490s")
  before = tab.texts(css(".sheet li"))
  tab.reload()
  expect tab.texts(css(".sheet li")) == before and tab.count(css("[aria-pressed=true]")) == 1
  expect tab.value("Your year for Watch") == "1700" and tab.value("Your year for Supper") == "1490s"
}
