import test_tabs { BrowserTab, css }
import ../paintings { deposition, neck, open_shifted, supper, swing, venus }
import ../rules/card { Card, Miss }
import ../scenes { dated, drill, notice, open_own_deck, verdicts }

with test_tabs

fn anchor(title: Str, year: Int, school: Str = "") -> Card {
  dated(title, year, school: school, rights: 2)
}

// These two aren't schoolmates here, so that a miss can go past one school and not the other.
const matthew = Card { ..paintings.matthew, school: "" }
const watch = Card { ..paintings.watch, school: "Dutch Golden Age" }

const against_the_dutch = "Those misses were mostly against Dutch Golden Age, so it may instead be that school that you have too early."

// Plays these cards as a row, in a deck that also has the `others`.
fn open_after(row: [Card], others: [Card] = []) -> BrowserTab {
  tab = open_own_deck(row + others)
  drill(tab, row.map(card => card.title).join(" "))
  tab
}

// Looks at the screen that's open and then at the Timeline.
fn expect_no_shift(tab: BrowserTab) {
  expect tab.count(css(".shift")) == 0 and not tab.screen().contains("Rebuild")
  tab.click("Timeline")
  expect tab.count(css(".shift, .ghost")) == 0 and not tab.screen().contains("Rebuild")
}

test "a muddle inside a school isn't a shift" {
  school = "Impressionism"
  tab = open_after([
    dated("Galette", 1876, school: school),
    dated("Rain", 1877, school: school),
    dated("Boating", 1881, school: school),
    anchor("Sunrise", 1872, school: school),
    anchor("Ballet", 1874, school: school),
  ])
  expect tab.texts(css("h1")) == ["2 mistakes"]
  expect verdicts(tab) == ["Too early", "Too early", "Too early", "In doubt", "In doubt"]
  expect_no_shift(tab)
}

test "misses that only went past a schoolmate don't add to one that went outside" {
  orgaz = anchor("Orgaz", 1586, school: "Mannerism")
  tab = open_after([supper, orgaz, deposition, neck, matthew, watch, venus, swing])
  expect tab.texts(css("h1")) == ["2 mistakes"]
  expect tab.texts(css(".moves .title")) == ["Orgaz", "Venus"]
  expect verdicts(tab) == ["In doubt", "Too late", "Too late", "Too late"]
  expect_no_shift(tab)
}

test "the notice's count and size leave out a miss that only went past a schoolmate" {
  orgaz = anchor("Orgaz", 1586, school: "Mannerism")
  others = [deposition, neck, venus].map(card => {
    miss = Miss {
      direction: :late,
      years: u32(1642 - card.span.to),
      passed: watch.id,
      also_passed: [matthew.id],
    }

    Card { ..card, answers: [:missed(miss)] }
  })

  tab = open_after(
    [supper, orgaz, dated("Perseus", 1554, school: "Mannerism"), matthew, watch],
    others: others,
  )
  expect tab.texts(css(".shift p"))
    == ["3 of the 5 cards you've tried went that way, typically by 107 years or more."]
}

test "three cards that went past one stray anchor aren't a shift" {
  tab = open_after([supper, watch, deposition, neck, venus, swing], others: [matthew])
  expect tab.texts(css("h1")) == ["1 mistake"]
  expect verdicts(tab) == ["In doubt", "Too late", "Too late", "Too late"]
  expect tab.texts(css(".cause"))
    == List.filled(3, "It's too soon to tell whether its school has moved too.")
  expect_no_shift(tab)
}

test "three cards that went past two outside cards are a shift, even after a reload" {
  tab = open_after([supper, matthew, watch, deposition, neck, venus, swing])
  expected: List<Text> = [
    "Mannerism: a whole school remembered too late",
    "3 of the 3 cards you've tried went that way, typically by 107 years or more.",
    against_the_dutch,
  ]
  expect tab.texts(css("h1")) == ["2 mistakes"] and notice(tab) == expected
  tab.reload()
  expect notice(tab) == expected
  tab.click("Timeline")
  expect notice(tab) == expected and tab.count(css(".ghost")) == 1
  expect tab.is_visible("Rebuild Mannerism")
}

test "the two outside cards may come from different rows" {
  tab = open_after([supper, watch, deposition, neck, venus, swing], others: [matthew])
  drill(tab, "Supper Matthew Deposition Swing")
  expect tab.texts(css("h1")) == ["1 mistake"]
  expect notice(tab) == [
    "Mannerism: a whole school remembered too late",
    "3 of the 3 cards you've tried went that way, typically by 97 years or more.",
    against_the_dutch,
  ]
}

test "a school of two needs two outside cards as well" {
  one = open_after([supper, watch, deposition, neck, swing], others: [matthew])
  expect_no_shift(one)
  one.close()

  expect notice(open_after([supper, matthew, watch, deposition, neck, swing])) == [
    "Mannerism: a whole school remembered too late",
    "2 of the 2 cards you've tried went that way, typically by 107 years or more.",
    against_the_dutch,
  ]
}

test "another school gets the second reading only if most of the misses went past it" {
  hunters = anchor("Hunters", 1565)
  orgaz = anchor("Orgaz", 1586, school: "Mannerism")
  one = open_after([supper, hunters, orgaz, deposition, neck, watch, venus, swing])
  expect one.has_text(css(".shift p"), "3 of the 4 cards you've tried")
  expect one.texts(css(".shift small")).is_empty()
  one.close()

  two = open_after([supper, hunters, orgaz, deposition, watch, neck, venus, swing])
  expect two.texts(css(".shift small")) == [against_the_dutch]
}

fn open_cards_after_shift() -> BrowserTab {
  tab = open_shifted([supper, deposition, neck, venus, matthew, watch, swing])
  tab.click("Cards")
  tab
}

test "a shift goes when one of its two outside cards is removed, and returns if that's undone" {
  tab = open_cards_after_shift()
  tab.click("Remove Matthew")
  expect_no_shift(tab)
  tab.click("Undo")
  expect tab.count(css(".shift")) == 1
}

test "a shift goes when one of its two outside cards joins the school" {
  tab = open_cards_after_shift()
  tab.click("Edit Matthew")
  tab.type(css("dialog [role=combobox]"), "Mannerism")
  tab.click("Save")
  expect_no_shift(tab)
  expect tab.texts(css(".name small")).has("0 of 4 anchored")
}

test "a notice follows its school's new capitals, and keeps its figures" {
  tab = open_cards_after_shift()
  tab.click("Edit Neck")
  tab.type(css("dialog [role=combobox]"), "MANNERISM")
  tab.click("Save")
  expect tab.texts(css("td")).count(text => text == "MANNERISM") == 3
  tab.click("Timeline")
  expect notice(tab) == [
    "MANNERISM: a whole school remembered too late",
    "3 of the 3 cards you've tried went that way, typically by 107 years or more.",
    against_the_dutch,
  ]
}
