// The margin, followed through the page.
import test_tabs { BrowserTab, css, open_tab }
import ./paintings { open_shifted }
import ./rules/examples { guessed }
import ./scenes { dated, drill, open_own_deck, open_round, open_saved, progress, row, saved }
import ./sheets {
  asked, baroque_early, claimed, collection, finish_sheet, misdated, open_appraisal, result,
  two_thousand_late,
}

with test_tabs

fn set_margin(tab: BrowserTab, years: Int) {
  tab.click("Timeline")
  tab.click("{years} years")
}

fn chosen_margin(tab: BrowserTab) -> List<Text> { tab.texts(css(".margin [aria-pressed=true]")) }

test "a year that she types is right within the margin, which both sheets name" {
  (margin, title, typed, verdict) = each(
    (5, "Supper", "1490", "Right"),
    (5, "Supper", "1503", "Right"),
    (5, "Supper", "1489", "6 years too early"),
    (5, "Supper", "1504", "6 years too late"),
    (10, "Altar", "15 BC", "Right"),
    (10, "Altar", "6", "Right"),
    (10, "Altar", "7", "11 years too late"),
    (50, "Watch", "1692", "Right"),
    (50, "Watch", "1693", "51 years too late"),
  )

  tab = open_own_deck(collection + [dated("Altar", -4, rights: 2)])
  set_margin(tab, margin)
  tab.click("Appraise dates")
  expect tab.has_text(css("hgroup p"), "Within {margin} years is right.")
  finish_sheet(tab, years: [(title, typed), ("Altar", "5 BC")])
  expect tab.has_text(css("hgroup p"), "within {margin} years of the true dates")
  expect result(tab, title, ".verdict") == [verdict]
  expect tab.is_visible("Barred only by its year") == (verdict != "Right")
  expect progress(tab)[0] == "{5 + Int(verdict == "Right")} of 9 anchored"
}

test "the shaded stretch runs from the first right year to the last" {
  tab = open_own_deck(collection[..2])
  set_margin(tab, 5)
  (typed, side) = each(("1490", 0.0), ("1503", 1.0))
  tab.click("Appraise dates")
  finish_sheet(tab, years: [("Supper", typed)])
  (shade, hers) = (tab.bounding_box(css(".within-margin")), tab.bounding_box(css(".marks .hers")))
  expect (shade.x + side * shade.width - hers.x - hers.width / 2.0).abs() < 0.1
}

const baroque_near: List<(Str, Str)> = [("Matthew", "1588"), ("Watch", "1627"), ("Meninas", "1638")]

test "a stricter margin applies to the years that she has typed, and can be taken back" {
  tab = open_appraisal()
  finish_sheet(tab, years: baroque_near)
  tab.click("Timeline")
  (screen, deck) = (tab.screen(), saved(tab))
  expect tab.is_visible("5 of 8 cards anchored, after 0 rows.") and misdated(tab).is_empty()
  expect tab.is_visible("Your latest years are all right.")

  tab.click("10 years")
  expect tab.is_visible("2 of 8 cards anchored, after 0 rows.")
  expect tab.count(css(".wrong-years .year")) == 3
    and tab.texts(css(".wrong p")) == [
      "Matthew (1600): your year was 1588, 12 years too early.",
      "Watch (1642): your year was 1627, 15 years too early.",
      "Meninas (1656): your year was 1638, 18 years too early.",
    ]
  expect misdated(tab) == [
    "Baroque: misdated too early",
    "3 of the 3 cards you've appraised were too early, typically by 15 years.",
  ]
  tab.click("Cards")
  expect tab.texts(css(".standing")).count(it => it == "Barred only by its year") == 3
  tab.click("Drill")
  expect tab.texts(css("h1")) == ["2 of 5 years right"]

  set_margin(tab, 20)
  expect tab.screen() == screen and saved(tab) == deck

  tab.click("10 years")
  tab.click("Relearn Baroque")
  tab.click("Hide the dates")
  expect asked(tab).size == 3 and baroque_near.all(((title, year)) => claimed(tab, title) == year)
}

test "a wider margin lifts a bar and ends a notice, and leaves the other years as far out" {
  tab = open_appraisal()
  finish_sheet(tab, years: [("Matthew", "1570")] + baroque_early[1..])
  expect misdated(tab)[1]
    == "3 of the 3 cards you've appraised were too early, typically by 60 years."

  set_margin(tab, 50)
  expect tab.count(css("[aria-label='Matthew, 1600: Anchor']")) == 1 and misdated(tab).is_empty()
  expect tab.texts(css(".wrong p")) == [
    "Watch (1642): your year was 1582, 60 years too early.",
    "Meninas (1656): your year was 1576, 80 years too early.",
  ]
}

test "the margin can change which school her years point to, but not the shift or its misses" {
  tab = open_shifted(collection)
  tab.click("Timeline")
  words = tab.bounding_box(css(".remembered"))
  expect words.y + words.height <= tab.bounding_box(css(".ghost")).y

  tab.click("Appraise both schools")
  finish_sheet(tab, years: baroque_near)
  expect tab.texts(css(".shift strong")) == ["Your years point to neither school."]
  (figures, closeness) = (tab.texts(css(".shift :is(h2, p, small)")), progress(tab)[1])

  set_margin(tab, 10)
  expect tab.texts(css(".shift strong")) == ["Your years point to Baroque."]
  expect tab.texts(css(".shift :is(h2, p, small)")) == figures
  tab.click("Drill")
  expect progress(tab)[1] == closeness

  drill(tab, "Supper Deposition Neck Venus Swing")
  expect tab.texts(css(".remarks p")).count(text => text.contains("its miss stands")) == 3
}

test "each deck keeps its own margin after a reload, in another tab and after starting over" {
  tab = open_shifted(collection)
  deck = each("My own cards", "A sample trainee")
  tab.type("Deck", deck)
  other = open_tab("/?screen=timeline")
  expect chosen_margin(other) == ["20 years"]
  set_margin(tab, 5)
  tab.reload()
  expect chosen_margin(tab) == ["5 years"] and chosen_margin(other) == ["5 years"]

  tab.click("Cards")
  tab.click("Start over")
  tab.click("Forget my answers")
  tab.click("Timeline")
  expect chosen_margin(tab) == ["5 years"]
  expect tab.has_text(
    css("hgroup p"),
    if deck == "My own cards" { "after 0 rows" } else { "after 19 rows" },
  )
  tab.type("Deck", "Invented history")
  expect chosen_margin(tab) == ["20 years"]
}

test "a margin that bars a pinned card ends the row, in every tab, and she's told" {
  tab = open_round([guessed(dated("Oak", 1500, rights: 2), 1508)], [dated("Lark", 1450)])
  other = open_tab("/")
  set_margin(tab, 10)
  expect row(other) == ["Oak"] and tab.count(css(".toast")) == 0

  tab.click("5 years")
  expect tab.has_text(css(".toast"), "Your unfinished row has ended")
  other.reload()
  expect row(other).is_empty() and other.count(css(".alert")) == 0
}

test "a sheet keeps what she has typed when another tab changes the margin" {
  tab = open_appraisal()
  finish_sheet(tab, years: baroque_near)
  tab.click("Appraise dates")
  tab.type("Your year for Watch", "1630")
  other = open_tab("/")
  set_margin(other, 10)
  expect other.has_text(css(".toast"), "Your unfinished sheet has new claims")
  expect tab.has_text(css("hgroup p"), "Within 10 years")
    and tab.value("Your year for Watch") == "1630"
  expect baroque_near.all(((title, year)) => claimed(tab, title) == year)
}

test "Relearn doesn't tie a card to itself once a wider margin has made it an anchor" {
  tab = open_appraisal()
  finish_sheet(tab, years: baroque_near)
  set_margin(tab, 10)
  tab.click("Relearn Baroque")
  ties = tab.texts(css(".ties p"))
  set_margin(tab, 20)
  tab.click("Drill")
  expect ties.size == 3 and tab.texts(css(".ties p")) == ties
}

test "a false claim that she accepted stays wrong within a wider margin, and she's told why" {
  tab = open_appraisal(cards: [guessed(collection[4], 1570), collection[1]])
  tab.click("Accept 1570 for Matthew")
  tab.click("Check the sheet")
  expect tab.count(css(".why-wrong")) == 0

  set_margin(tab, 50)
  why = "The margin is for years that you type, and not for a claim that you accept."
  expect tab.texts(css(".wrong p"))
    == ["Matthew (1600): your year was 1570, 30 years too early.", why]
  tab.click("Drill")
  expect result(tab, "Matthew", ":is(.verdict, .why-wrong, .standing)")
    == ["30 years too early", why, "Barred only by its year"]
}

// The page saved this before it had margins, two cards into a second sheet.
const deck_with_years: Str = embed "before_margins.json"

test "an older deck opens at 20, with its years, anchors and notice, and the sheet under way" {
  tab = open_saved(:invented, deck_with_years)
  expect tab.value("Your year for Watch") == "1640" and tab.is_visible("3 cards have no year yet.")
  tab.click("Timeline")
  expect chosen_margin(tab) == ["20 years"]
    and tab.is_visible("2 of 5 cards anchored, after 0 rows.")
  expect misdated(tab)[1]
    == "3 of the 3 cards you've appraised were too early, typically by 60 years."

  tab.click("50 years")
  expect tab.is_visible("3 of 5 cards anchored, after 0 rows.") and misdated(tab).is_empty()
}

test "the margin can bar two thousand anchors at once, and free them again" {
  set_time_limit(120s)

  tab = open_own_deck(two_thousand_late(15))
  set_margin(tab, 10)
  expect tab.texts(css(".misdated h2")) == ["80 schools misdated too late"]
  expect tab.count(css(".wrong li")) == 2000
  tab.click("20 years")
  expect tab.is_visible("2000 of 2,000 cards anchored, after 0 rows.") and misdated(tab).is_empty()
}
