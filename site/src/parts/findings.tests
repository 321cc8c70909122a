import test_tabs { BrowserTab, css }
import ../rules/card { Card, Miss }
import ../scenes { dated, open_round, play }

with test_tabs

fn anchor(title: Str, year: Int, school: Str = "") -> Card {
  dated(title, year, school: school, rights: 2)
}

const supper = anchor("Supper", 1498)
const matthew = anchor("Matthew", 1600)
const watch = anchor("Watch", 1642, school: "Dutch Golden Age")
const swing = anchor("Swing", 1767)
const deposition = dated("Deposition", 1528, school: "Mannerism")
const neck = dated("Neck", 1535, school: "Mannerism")
const venus = dated("Venus", 1545, school: "Mannerism")

// Finishes a row in this order and checks it. Its anchors are pinned.
fn check_row(cards: [Card], others: [Card] = []) -> BrowserTab {
  anchors = cards.filter(card => card.is_anchor())
  tab = open_round(anchors, cards.filter(card => not card.is_anchor()), others: others)
  var digits = ""
  for at, card in cards {
    if not card.is_anchor() { digits.add("{at + 1}") }
  }

  play(tab, digits)
  expect tab.texts(css(".marked .title")) == cards.map(card => card.title)
  tab
}

fn verdicts(tab: BrowserTab) -> List<Text> { tab.texts(css(".verdict")).filter(text => text != "") }

// Looks at the screen that's open and then at the Timeline.
fn expect_no_shift(tab: BrowserTab) {
  expect tab.count(css(".shift")) == 0 and not tab.screen().contains("Rebuild")
  tab.click("Timeline")
  expect tab.count(css(".shift, .ghost")) == 0 and not tab.screen().contains("Rebuild")
}

test "a muddle inside a school isn't a shift" {
  school = "Impressionism"
  tab = check_row([
    dated("Galette", 1876, school: school),
    dated("Rain", 1877, school: school),
    dated("Boating", 1881, school: school),
    anchor("Sunrise", 1872, school: school),
    anchor("Ballet", 1874, school: school),
  ])
  expect tab.texts(css("h1")) == ["2 mistakes"]
  expect verdicts(tab) == ["Too early", "Too early", "Too early", "In doubt", "In doubt"]
  expect_no_shift(tab)
}

test "misses that only went past a schoolmate don't add to one that went outside" {
  orgaz = anchor("Orgaz", 1586, school: "Mannerism")
  tab = check_row([supper, orgaz, deposition, neck, matthew, watch, venus, swing])
  expect tab.texts(css("h1")) == ["2 mistakes"]
  expect tab.texts(css(".moves .title")) == ["Orgaz", "Venus"]
  expect verdicts(tab) == ["In doubt", "Too late", "Too late", "Too late"]
  expect_no_shift(tab)
}

test "the notice's count and size leave out a miss that only went past a schoolmate" {
  orgaz = anchor("Orgaz", 1586, school: "Mannerism")
  others = [deposition, neck, venus].map(card => {
    miss = Miss {
      direction: :late,
      years: u32(1642 - card.span.to),
      passed: watch.id,
      also_passed: [matthew.id],
    }

    Card { ..card, answers: [:missed(miss)] }
  })

  tab = check_row(
    [supper, orgaz, dated("Perseus", 1554, school: "Mannerism"), matthew, watch],
    others: others,
  )
  expect tab.texts(css(".shift p"))
    == ["3 of the 5 cards you've tried went that way, typically by 107 years or more."]
}
