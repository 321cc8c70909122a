// Names that differ only in their spaces, followed through the page.
import json
import test_tabs { BrowserTab, css }
import ./paintings { open_shifted, paintings, swing }
import ./rules/card { Card }
import ./rules/deck { Deck, Stage }
import ./rules/entry { Entry }
import ./rules/examples { SavedDeck, after_row, guessed, round_with }
import ./scenes { add, dated, drill, notice, open_own_deck, open_saved, saved }

with test_tabs

const respaced: List<Card> = [
  dated("Primavera", 1480, rights: 2),
  dated("Supper", 1498, school: "High Renaissance"),
  dated("David", 1504, school: "High\u{a0}Renaissance"),
  dated("Athens", 1511, school: "High  Renaissance"),
  dated("Venus", 1485, rights: 2),
  dated("Pieta", 1499, school: "High Renaissance"),
  dated("Swing", 1767, rights: 2),
]

const slid = "Supper David Athens Primavera Venus Swing"

const too_early: List<Text> = [
  "High Renaissance: a whole school remembered too early",
  "3 of the 3 cards you've tried went that way, typically by 24 years or more.",
]

fn expect_one_shifted_school(tab: BrowserTab) {
  expect tab.texts(css(".shift h2, .shift p")) == too_early
  expect tab.texts(css(".cause"))
    == List.filled(3, "It has slid with the rest of High Renaissance.")
  tab.click("Timeline")
  expect tab.texts(css(".lane .name > *"))
    == ["High Renaissance", "0 of 4 anchored", "No school", "1 of 3 anchored"]
}

test "a school is one whatever its spaces, whether its cards are pasted, typed or edited" {
  set_time_limit(120s)

  tab = open_own_deck([])
  entries = respaced.map(card => Entry.of(card))
  tab.click("Cards")
  match each("pasted", "typed", "edited") {
    "pasted" => {
      tab.click("Paste a list")
      tab.type("List", entries.map(it => "{it.title}; {it.dates}; {it.school}").join("\n"))
      tab.click("Add 7 cards")
    }
    "typed" => for it in entries { add(tab, it.title, it.dates, school: it.school) }
    else => for it in entries {
      add(tab, it.title, it.dates)
      tab.click("Edit {it.title}")
      tab.type(css("dialog [role=combobox]"), it.school)
      tab.press_in(css("dialog [aria-label=When]"), "enter")
    }
  }

  tab.click("Drill")
  for _ in 0..2 { drill(tab, "Primavera Venus Swing") }
  drill(tab, slid)
  expect_one_shifted_school(tab)
}

test "a title that differs only in a space is refused as a repeat" {
  tab = open_own_deck([dated("Night Watch", 1642)])
  tab.click("Cards")
  add(tab, "Night\u{a0}Watch", "1642")
  expect tab.is_visible("Another card has that title.") and saved(tab).cards.size == 1
}

fn reopen(older: Str) -> BrowserTab {
  tab = open_saved(:own, older)
  expect tab.count(css(".alert")) == 0
  tab
}

// She changes the margin, so that the page saves the deck as it has opened it.
fn expect_all_kept(tab: BrowserTab, older: [Card]) {
  tab.click("Timeline")
  tab.click("50 years")
  expect saved(tab).cards == older.map(card => {
    Card { ..card, school: if card.school == "" { "" } else { "High Renaissance" } }
  })
}

test "a deck that was saved with a school split opens with it joined, and with its notice" {
  cards = respaced.map(card => if card.title == "David" { guessed(card, 1450) } else { card })
  older = after_row(cards, [1, 2, 3, 0, 4, 6].map(at => cards[at]))
  tab = reopen(json.encode(older))
  expect_one_shifted_school(tab)
  expect_all_kept(tab, older.cards)
}

test "a deck that was saved in mid-row opens, though a pinned card's school has an odd space" {
  david = dated("David", 1504, school: "High\u{a0}Renaissance", rights: 2)
  cards = respaced.map(card => if card.id == david.id { david } else { card })
  older = SavedDeck { cards, stage: Stage.placing(round_with([david, cards[3]])) }
  expect_all_kept(reopen(json.encode(older)), cards)
}

test "joining a saved school keeps the checked row, and mending a repeated id ends it" {
  played = open_shifted(paintings)
  var older = json.decode<SavedDeck>(json.encode(saved(played)))
  played.close()
  orgaz = dated("Orgaz", 1586, school: "Mannerism\u{a0}")
  (id, heading) =
    each((orgaz.id, "2 mistakes"), (swing.id, "Know at once when a date is out of place."))
  older.cards.push(Card { ..orgaz, id })

  tab = reopen(json.encode(older))
  expect tab.texts(css("h1")) == [heading]
  tab.click("Timeline")
  expect tab.is_visible("2 of 8 cards anchored, after 1 row.")
  expect tab.texts(css(".lane .name > *")) == [
    "Mannerism", "0 of 4 anchored", "Baroque", "0 of 2 anchored", "No school", "2 of 2 anchored",
  ]
  expect notice(tab)[1]
    == "3 of the 3 cards you've tried went that way, typically by 107 years or more."
}

test "a deck that has both spellings of a title keeps both cards, through an edit and an Undo" {
  twins: List<Card> = [dated("Night Watch", 1642), dated("Night\u{a0}Watch", 1643, rights: 2)]
  tab = reopen(json.encode(Deck(cards: twins)))
  tab.click("Cards")
  tab.click(css("tbody tr:last-child [aria-label^=Edit]"))
  tab.type(css("dialog [placeholder^=Shown]"), "A copy")
  tab.click("Save")
  tab.click(css("tbody tr:last-child [aria-label^=Remove]"))
  tab.click("Undo")
  expect tab.texts(css(".named small")).has("A copy")
  expect tab.texts(css(".dates, .standing")) == ["1642", "Not yet tried", "1643", "Anchor"]
}
