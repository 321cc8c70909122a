// Appraisals, and what her years do to her anchors, followed through the page.
import test_tabs { BrowserTab, css, open_tab }
import ./rules/card { Card }
import ./rules/examples { guessed }
import ./scenes {
  card_named, dated, drill, hand, open_own_deck, open_round, open_saved, play, progress, row, saved,
}
import ./sheets { asked, claimed, collection, fill, finish_sheet, open_appraisal, result }

with test_tabs

test "a card that only its year bars says so after a row, on the Timeline and in the list" {
  hand = [guessed(dated("Watch", 1642, rights: 1), 1700), guessed(dated("Lark", 1450), 1700)]
  tab = open_round([], hand, others: [guessed(dated("Oak", 1500, rights: 2), 1400)])
  expect tab.has_text(css("hgroup p"), "wrong years bar the cards that you know")
  play(tab, "11")
  expect tab.texts(css(".remarks p")) == ["Barred only by its year: Watch"]

  tab.click("Timeline")
  expect tab.is_visible("0 of 3 cards anchored, after 1 row.")
  expect tab.count(css("[aria-label='Watch, 1642: Barred only by its year']")) == 1
  tab.click("Cards")
  expect tab.texts(css(".standing"))
    == ["Right once", "Barred only by its year", "Barred only by its year"]
}

test "an appraisal starts from the Drill or Timeline, and shows no true date or note" {
  tab = open_own_deck(collection)
  if each(false, true) { tab.click("Deal a row of my cards") }
  tab.click(each("Drill", "Timeline"))
  tab.click("Appraise dates")
  expect asked(tab).sorted() == ["Matthew", "Meninas", "Supper", "Swing", "Watch"]
  expect (claimed(tab, "Watch").to_int() else 0) is 1442..=1542 | 1642 | 1742..=1842
  expect tab.count(css(".date, .pin")) == 0 and not tab.screen().contains("militia")
}

test "a recent card is never claimed in the future" {
  tab = open_appraisal(cards: List.filled_by(6, i => dated("Work {i}", 2015 + i, rights: 1)))
  for _ in 0..5 {
    claims = tab.texts(css(".claim b"))
    expect claims.size == 6 and claims.all(year => year <= "2020")
    tab.click("New appraisal")
  }
}

test "with no tried card, she's told why there's nothing to appraise" {
  tab = open_tab("/")
  tab.click(each("Drill", "Timeline"))
  tab.click("Appraise dates")
  expect tab.has_text(css(".toast"), "nothing to appraise yet, since you haven't tried a card")
  expect asked(tab).is_empty()
}

test "anything but a single year is refused, and the sheet can't be checked without one" {
  tab = open_appraisal()
  expect tab.is_visible("5 cards have no year yet.")
  fill(tab)
  for text in ["1640s", "1640–45", "0", ""] {
    tab.type("Your year for Watch", text)
    expect tab.is_disabled("Check the sheet") and tab.is_visible("1 card has no year yet.")
    expect tab.count(css(".refusal")) == Int(text != "")
  }

  tab.type("Your year for Watch", "1640s")
  tab.click("Accept {claimed(tab, "Watch")} for Watch")
  expect tab.value("Your year for Watch") == "" and not tab.is_disabled("Check the sheet")
}

test "a whole sheet can be answered and checked by the keys" {
  tab = open_appraisal()
  titles = asked(tab)
  claims = titles.map(title => claimed(tab, title))
  for key in ["enter", "1", "7", "s", "enter"] { tab.press(key) }
  expect tab.is_focused("Your year for {titles[1]}")

  for key in ["backspace", "0", "0", "enter", "enter", "enter", "enter", "enter"] { tab.press(key) }
  expect titles.map(title => "{card_named(tab, title).estimate?.year else 0}")
    == claims[..1] + ["1700"] + claims[2..]
}

test "a half-answered sheet is the same after a reload" {
  tab = open_appraisal()
  tab.click("Accept {claimed(tab, "Swing")} for Swing")
  tab.type("Your year for Watch", "1700")
  tab.type("Your year for Supper", "1490s")
  before = tab.texts(css(".sheet li"))
  tab.reload()
  expect tab.texts(css(".sheet li")) == before and tab.count(css("[aria-pressed=true]")) == 1
  expect tab.value("Your year for Watch") == "1700" and tab.value("Your year for Supper") == "1490s"
}

test "a year is right within 20 years of a card's dates, whatever was claimed" {
  tab = open_own_deck([collection[0], dated("Altar", -9, rights: 1)])
  for (title, typed, verdict) in [
    ("Supper", "1475", "Right"),
    ("Supper", "1474", "21 years too early"),
    ("Supper", "1518", "Right"),
    ("Supper", "1519", "21 years too late"),
    ("Altar", "30 BC", "Right"),
    ("Altar", "12", "21 years too late"),
    ("Altar", "11", "Right"),
  ] {
    tab.click("Appraise dates")
    fill(tab, years: [("Altar", "10 BC")])
    tab.type("Your year for {title}", typed)
    tab.click("Check the sheet")
    expect (typed, result(tab, title, ".verdict")) == (typed, [verdict])
  }
}

test "a wrong year unpins a card until she types a right one" {
  tab = open_appraisal()
  claim_made = claimed(tab, "Watch")
  finish_sheet(tab, years: [("Watch", "1700")])
  expect tab.texts(css("h1")) == ["4 of 5 years right"]
  expect result(tab, "Watch", ":is(.verdict, .standing, .note, figcaption span)") == [
    "58 years too late", "Barred only by its year", "A militia sets out.",
    "Claimed {claim_made}", "Your year 1700", "Dated 1642",
  ]
  expect progress(tab) == ["4 of 8 anchored", "Closeness 1 of 8"]

  for _ in 0..2 { drill(tab, "Supper Watch Swing") }
  expect progress(tab) == ["4 of 8 anchored", "Closeness 3 of 8"]

  tab.click("Appraise dates")
  fill(tab)
  tab.click("Accept 1700 for Watch")
  tab.click("Check the sheet")
  expect result(tab, "Watch", ":is(.verdict, .reply)")
    == ["58 years too late", "You accepted a false claim."]

  tab.click("Appraise dates")
  finish_sheet(tab, years: [("Watch", "1650")])
  expect result(tab, "Watch", ":is(.verdict, .reply, .standing)")
    == ["Right", "The claim was false.", "Now an anchor"]
  expect progress(tab) == ["5 of 8 anchored", "Closeness 3 of 8"]
}

test "the claim, her year and the true dates are drawn to one scale" {
  tab = open_appraisal(cards: [
    guessed(dated("Age", 1600, to: 1640, rights: 1), 1400),
    collection[1],
  ])
  finish_sheet(tab, years: [("Age", "1800")])
  (claim_mark, hers) =
    (tab.bounding_box(css(".marks .claimed")), tab.bounding_box(css(".marks .hers")))
  years_a_pixel = 400.0 / (hers.x - claim_mark.x)
  for (part, overhang, expected) in [
    ("truth", 4.0, (1600.0, 1640.0)), ("within-margin", 0.0, (1580.0, 1660.0)),
  ] {
    shape = tab.bounding_box(css(".marks .{part}"))
    from = 1400.0 + (shape.x + overhang - claim_mark.x - 6.0) * years_a_pixel
    expect (from.round(), (from + (shape.width - 2.0 * overhang) * years_a_pixel).round())
      == expected
  }
}

test "two tabs share a sheet, and it counts once" {
  tab = open_appraisal()
  other = open_tab("/")
  fill(tab, years: [("Watch", "1700")])
  other.type("Your year for Swing", "1770")
  expect tab.value("Your year for Swing") == "1770" and other.value("Your year for Watch") == "1700"

  tab.click("Check the sheet")
  expect other.texts(css("h1")) == ["4 of 5 years right"]
    and not other.is_visible("Check the sheet")

  // This is what the other tab's press would do, if it came before it had heard.
  var again = saved(other)
  again.check_sheet()
  expect again == saved(tab) and card_named(tab, "Watch").estimate?.appraisal == 1
}

test "a sheet fits a phone, before and after it's checked" {
  long = Card {
    ..dated("W".repeat(80), -99_998, school: "S".repeat(60), rights: 2),
    note: "n".repeat(90),
  }

  tab = open_appraisal(cards: collection + [long])
  tab.resize(each(320, 720), 640)
  tab.click("Accept {claimed(tab, "Swing")} for Swing")
  tab.type("Your year for Watch", "1640s")
  expect not tab.overflows_horizontally(css("html"))
    and not tab.overflows_horizontally(css(".sheet"))
  expect not tab.overflows_horizontally(css("[aria-pressed=true]"))
  expect tab.bounding_box("Your year for {long.title}").width >= 80.0
  finish_sheet(tab, years: [(long.title, "9999")])
  expect not tab.overflows_horizontally(css("html"))
    and not tab.overflows_horizontally(css(".results"))
}

fn edit_watch(tab: BrowserTab, field: Str, text: Str) {
  tab.click("Cards")
  tab.click(css("[aria-label^='Edit Watch']"))
  tab.type(css("dialog [placeholder^='{field}']"), text)
  tab.click("Save")
}

test "a new title ends an appraisal and keeps a wrong year, and new dates clear it" {
  tab = open_appraisal()
  finish_sheet(tab, years: [("Watch", "1700")])
  tab.click("Appraise dates")
  edit_watch(tab, "Olympia", "Watchmen")
  tab.click("Drill")
  expect tab.is_visible("Deal a row of my cards")
  tab.click("Timeline")
  expect tab.texts(css(".wrong p")) == ["Watchmen (1642): your year was 1700, 58 years too late."]

  edit_watch(tab, "1863", "1641")
  tab.click("Timeline")
  expect tab.is_visible("Your latest years are all right.")
}

// The page saved this before it had appraisals, one card into a rebuild.
const older_deck: Str = embed "before_appraisals.json"

test "an older deck opens with its cards, answers, anchors and notice, and the row under way" {
  tab = open_saved(:invented, older_deck)
  expect row(tab) == ["Supper", "Neck", "Swing"] and hand(tab) == ["Matthew", "Venus", "Deposition"]
  tab.click("Timeline")
  expect tab.texts(css(".shift p"))
    == ["3 of the 3 cards you've tried went that way, typically by 107 years or more."]
  tab.click("Cards")
  expect tab.texts(css(".standing"))
    == ["Anchor", "Too late", "Too late", "Too late", "In doubt", "In doubt", "Anchor"]
  tab.click("Drill")
  play(tab, "332")
  expect tab.texts(css("h1")) == ["A clean row"]
}
