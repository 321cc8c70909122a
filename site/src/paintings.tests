// The small deck that the page tests follow a shift through. Mannerism is untried, and the rest are
// anchors.
import test_tabs { BrowserTab, css }
import ./rules/card { Card }
import ./scenes { dated, drill, open_own_deck }

pub const supper = dated("Supper", 1498, rights: 2)
pub const deposition = dated("Deposition", 1528, school: "Mannerism")
pub const neck = dated("Neck", 1535, school: "Mannerism")
pub const venus = dated("Venus", 1545, school: "Mannerism")
pub const matthew = dated("Matthew", 1600, school: "Baroque", rights: 2)
pub const watch = dated("Watch", 1642, school: "Baroque", rights: 2)
pub const swing = dated("Swing", 1767, rights: 2)

pub const paintings: List<Card> = [supper, deposition, neck, venus, matthew, watch, swing]

// She has played these cards with all of Mannerism just before Swing, which puts the anchors that
// it went past in doubt. The deck also has the `others`.
pub fn open_shifted(cards: [Card], others: [Card] = []) -> BrowserTab {
  tab = open_own_deck(cards + others)
  order = cards.sorted_by(card => (card.title == "Swing", card.school == "Mannerism"))
  drill(tab, order.map(card => card.title).join(" "))
  expect tab.texts(css(".shift h2")) == ["Mannerism: a whole school remembered too late"]
  tab
}
