import test_tabs { BrowserTab, css }
import ../rules/card { Card }
import ../rules/examples { event, known }
import ../scenes { dated, finish, hand, open_round, play, posts, row }

with test_tabs

fn fog(title: Str, year: Int, rights: Size = 1) -> Card {
  dated(title, year, school: "Fog", rights: rights)
}

// Puts each card of the hand first in the row, or else last.
fn put_all(tab: BrowserTab, first: Bool) {
  for _ in hand(tab) {
    tab.press(if first { "1" } else { "{row(tab).size + 1}" })
  }

  tab.click("Check the row")
}

fn one_miss() -> BrowserTab {
  tab = open_round(posts(), [fog("Haze", 1610)], others: [fog("Mist", 1630), fog("Murk", 1690)])
  play(tab, "2")
  tab
}

test "one miss is a stray, and its schoolmates are asked next to make sure" {
  tab = one_miss()
  expect tab.texts(css(".cause")) == ["A stray: you have 2 of its schoolmates in place."]
  tab.click("Next row")
  expect tab.is_visible("One stray, or all of Fog?") and hand(tab).sorted() == ["Mist", "Murk"]
  finish(tab, "Oak Elm Mist Murk Ash")
  expect tab.is_visible(
    "These cards of Fog are in place, so there's no sign yet that they've slipped too."
  )
  expect tab.count(css(".shift")) == 0
}

// She has all of Fog 70 years early, which takes Haze past Elm and leaves the others after it.
test "a clean probe doesn't tell her that a school which has slipped hasn't" {
  tab = open_round(posts(), [fog("Haze", 1610)], others: [fog("Mist", 1680), fog("Murk", 1690)])
  believed = "Oak Haze Elm Mist Murk Ash"
  finish(tab, believed)
  tab.click("Next row")
  finish(tab, believed)
  expect tab.texts(css("hgroup p"))
    == ["These cards of Fog are in place, so there's no sign yet that they've slipped too."]
}

test "when the schoolmates slip too, the school is reported, and a clean rebuild clears it" {
  tab = one_miss()
  tab.click("Next row")
  put_all(tab, true)

  // The misses are 10, 130 and 190 years.
  expect tab.texts(css(".shift h2, .shift p")) == [
    "Fog: a whole school remembered too early",
    "3 of the 3 cards you've tried went that way, typically by 130 years or more.",
  ]
  expect tab.texts(css(".cause")) == List.filled(2, "It has slid with the rest of Fog.")

  tab.click("Rebuild Fog")
  expect tab.texts(css(".date")) == ["1500", "1600", "1610", "1630", "1690", "1700"]
  expect tab.texts(css(".ties p")) == [
    "Haze comes 10 years after Elm.",
    "Mist comes 30 years after Elm.",
    "Murk comes 10 years before Ash.",
  ]

  tab.click("Hide the dates")
  expect row(tab) == ["Oak", "Elm", "Ash"] and tab.count(css(".date")) == 0
  finish(tab, "Oak Elm Haze Mist Murk Ash")
  expect tab.is_visible("A clean row") and tab.count(css(".shift")) == 0
}

test "a shift that was seen against one other school offers the other reading" {
  tin = [
    dated("Cup", 1700, school: "Tin", rights: 2),
    dated("Pan", 1710, school: "Tin", rights: 2),
    dated("Pot", 1720, school: "Tin", rights: 2),
  ]
  tab = open_round(tin, [fog("Haze", 1610), fog("Mist", 1630)])
  put_all(tab, false)
  expect tab.texts(css(".shift h2")) == ["Fog: a whole school remembered too late"]
  expect tab.texts(css(".shift small")) == [
    "Those misses were mostly against Tin, so it may instead be that school that you have too early.",
  ]
}

test "a shift counts only the cards that she has tried" {
  hand_of_three = [fog("Haze", 1610), fog("Mist", 1630), fog("Murk", 1690)]
  tab = open_round(posts(), hand_of_three, others: [
    fog("Smog", 1695),
    fog("Damp", 1699, rights: 0),
  ])
  put_all(tab, true)
  expect tab.has_text(css(".shift p"), "3 of the 4 cards you've tried")
}

test "a card is tied to its nearest anchor" {
  anchors = [1490, 1495, 1525, 1900].map(year => known(year))
  expect nearest_anchor(anchors, event(1540))?.id == 1525
}
