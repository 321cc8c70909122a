// Appraisals and what comes of her years, followed through the page.
import test_tabs { BrowserTab, css, open_tab }
import ./paintings { deposition, matthew, neck, open_shifted, swing, venus, watch }
import ./rules/card { Card }
import ./rules/examples { guessed }
import ./scenes {
  card_named, dated, drill, finish, hand, open_own_deck, open_round, open_saved, play, progress,
  row, saved,
}

with test_tabs

// For appraisals, Supper is a period, Watch has a note, and Baroque has enough cards to be
// misdated.
const collection: List<Card> = [
  dated("Supper", 1495, to: 1498, rights: 2),
  deposition,
  neck,
  venus,
  matthew,
  Card { ..watch, note: "A militia sets out." },
  dated("Meninas", 1656, school: "Baroque", rights: 2),
  swing,
]

fn open_appraisal(cards: [Card] = collection) -> BrowserTab {
  tab = open_own_deck(cards)
  tab.click("Appraise dates")
  tab
}

fn asked(tab: BrowserTab) -> List<Text> { tab.texts(css(".sheet .title")) }

fn claimed(tab: BrowserTab, title: Str) -> Text {
  tab.texts(css(".claim b"))[asked(tab).find(title) else panic("it's on the sheet")]
}

// Types these years, and a true one for each other card.
fn fill(tab: BrowserTab, years: [(Str, Str)] = []) {
  for title in asked(tab) {
    given = years.first_where(((name, _)) => name == title)?.1
    tab.type("Your year for {title}", given else "{card_named(tab, title).span.from}")
  }
}

fn finish_sheet(tab: BrowserTab, years: [(Str, Str)] = []) {
  fill(tab, years: years)
  tab.click("Check the sheet")
}

// The texts of this part of a card's result.
fn result(tab: BrowserTab, title: Str, part: Str) -> List<Text> {
  at = tab.texts(css(".results .title")).find(title) else panic("it's on the sheet")
  tab.texts(css(".results li:nth-child({at + 1}) {part}"))
}

test "a card that only its year bars says so after a row, on the Timeline and in the list" {
  hand = [guessed(dated("Watch", 1642, rights: 1), 1700), guessed(dated("Lark", 1450), 1700)]
  tab = open_round([], hand, others: [guessed(dated("Oak", 1500, rights: 2), 1400)])
  expect tab.has_text(css("hgroup p"), "wrong years bar the cards that you know")
  play(tab, "11")
  expect tab.texts(css(".remarks p")) == ["Barred only by its year: Watch"]

  tab.click("Timeline")
  expect tab.is_visible("0 of 3 cards anchored, after 1 row.")
  expect tab.count(css("[aria-label='Watch, 1642: Barred only by its year']")) == 1
  tab.click("Cards")
  expect tab.texts(css(".standing"))
    == ["Right once", "Barred only by its year", "Barred only by its year"]
}

test "an appraisal starts from the Drill or Timeline, and shows no true date or note" {
  tab = open_own_deck(collection)
  if each(false, true) { tab.click("Deal a row of my cards") }
  tab.click(each("Drill", "Timeline"))
  tab.click("Appraise dates")
  expect asked(tab).sorted() == ["Matthew", "Meninas", "Supper", "Swing", "Watch"]
  expect (claimed(tab, "Watch").to_int() else 0) is 1442..=1542 | 1642 | 1742..=1842
  expect tab.count(css(".date, .pin")) == 0 and not tab.screen().contains("militia")
}

test "a recent card is never claimed in the future" {
  tab = open_appraisal(cards: List.filled_by(6, i => dated("Work {i}", 2015 + i, rights: 1)))
  for _ in 0..5 {
    claims = tab.texts(css(".claim b"))
    expect claims.size == 6 and claims.all(year => year <= "2020")
    tab.click("New appraisal")
  }
}

test "with no tried card, she's told why there's nothing to appraise" {
  tab = open_tab("/")
  tab.click(each("Drill", "Timeline"))
  tab.click("Appraise dates")
  expect tab.has_text(css(".toast"), "nothing to appraise yet, since you haven't tried a card")
  expect asked(tab).is_empty()
}

test "anything but a single year is refused, and the sheet can't be checked without one" {
  tab = open_appraisal()
  expect tab.is_visible("5 cards have no year yet.")
  fill(tab)
  for text in ["1640s", "1640–45", "0", ""] {
    tab.type("Your year for Watch", text)
    expect tab.is_disabled("Check the sheet") and tab.is_visible("1 card has no year yet.")
    expect tab.count(css(".refusal")) == Int(text != "")
  }

  tab.type("Your year for Watch", "1640s")
  tab.click("Accept {claimed(tab, "Watch")} for Watch")
  expect tab.value("Your year for Watch") == "" and not tab.is_disabled("Check the sheet")
}

test "a whole sheet can be answered and checked by the keys" {
  tab = open_appraisal()
  titles = asked(tab)
  claims = titles.map(title => claimed(tab, title))
  for key in ["enter", "1", "7", "s", "enter"] { tab.press(key) }
  expect tab.is_focused("Your year for {titles[1]}")

  for key in ["backspace", "0", "0", "enter", "enter", "enter", "enter", "enter"] { tab.press(key) }
  expect titles.map(title => "{card_named(tab, title).estimate?.year else 0}")
    == claims[..1] + ["1700"] + claims[2..]
}

test "a half-answered sheet is the same after a reload" {
  tab = open_appraisal()
  tab.click("Accept {claimed(tab, "Swing")} for Swing")
  tab.type("Your year for Watch", "1700")
  tab.type("Your year for Supper", "1490s")
  before = tab.texts(css(".sheet li"))
  tab.reload()
  expect tab.texts(css(".sheet li")) == before and tab.count(css("[aria-pressed=true]")) == 1
  expect tab.value("Your year for Watch") == "1700" and tab.value("Your year for Supper") == "1490s"
}

test "a year is right within 20 years of a card's dates, whatever was claimed" {
  tab = open_own_deck([collection[0], dated("Altar", -9, rights: 1)])
  for (title, typed, verdict) in [
    ("Supper", "1475", "Right"),
    ("Supper", "1474", "21 years too early"),
    ("Supper", "1518", "Right"),
    ("Supper", "1519", "21 years too late"),
    ("Altar", "30 BC", "Right"),
    ("Altar", "12", "21 years too late"),
    ("Altar", "11", "Right"),
  ] {
    tab.click("Appraise dates")
    fill(tab, years: [("Altar", "10 BC")])
    tab.type("Your year for {title}", typed)
    tab.click("Check the sheet")
    expect (typed, result(tab, title, ".verdict")) == (typed, [verdict])
  }
}

test "a wrong year unpins a card until she types a right one" {
  tab = open_appraisal()
  claim_made = claimed(tab, "Watch")
  finish_sheet(tab, years: [("Watch", "1700")])
  expect tab.texts(css("h1")) == ["4 of 5 years right"]
  expect result(tab, "Watch", ":is(.verdict, .standing, .note, figcaption span)") == [
    "58 years too late", "Barred only by its year", "A militia sets out.",
    "Claimed {claim_made}", "Your year 1700", "Dated 1642",
  ]
  expect progress(tab) == ["4 of 8 anchored", "Closeness 1 of 8"]

  for _ in 0..2 { drill(tab, "Supper Watch Swing") }
  expect progress(tab) == ["4 of 8 anchored", "Closeness 3 of 8"]

  tab.click("Appraise dates")
  fill(tab)
  tab.click("Accept 1700 for Watch")
  tab.click("Check the sheet")
  expect result(tab, "Watch", ":is(.verdict, .reply)")
    == ["58 years too late", "You accepted a false claim."]

  tab.click("Appraise dates")
  finish_sheet(tab, years: [("Watch", "1650")])
  expect result(tab, "Watch", ":is(.verdict, .reply, .standing)")
    == ["Right", "The claim was false.", "Now an anchor"]
  expect progress(tab) == ["5 of 8 anchored", "Closeness 3 of 8"]
}

test "the claim, her year and the true dates are drawn to one scale" {
  tab = open_appraisal(cards: [
    guessed(dated("Age", 1600, to: 1640, rights: 1), 1400),
    collection[1],
  ])
  finish_sheet(tab, years: [("Age", "1800")])
  (claim_mark, hers) =
    (tab.bounding_box(css(".marks .claimed")), tab.bounding_box(css(".marks .hers")))
  years_a_pixel = 400.0 / (hers.x - claim_mark.x)
  for (part, overhang, expected) in [
    ("truth", 4.0, (1600.0, 1640.0)), ("grace", 0.0, (1580.0, 1660.0)),
  ] {
    shape = tab.bounding_box(css(".marks .{part}"))
    from = 1400.0 + (shape.x + overhang - claim_mark.x - 6.0) * years_a_pixel
    expect (from.round(), (from + (shape.width - 2.0 * overhang) * years_a_pixel).round())
      == expected
  }
}

test "two tabs share a sheet, and it counts once" {
  tab = open_appraisal()
  other = open_tab("/")
  fill(tab, years: [("Watch", "1700")])
  other.type("Your year for Swing", "1770")
  expect tab.value("Your year for Swing") == "1770" and other.value("Your year for Watch") == "1700"

  tab.click("Check the sheet")
  expect other.texts(css("h1")) == ["4 of 5 years right"]
    and not other.is_visible("Check the sheet")

  // This is what the other tab's press would do, if it came before it had heard.
  var again = saved(other)
  again.check_sheet()
  expect again == saved(tab) and card_named(tab, "Watch").estimate?.appraisal == 1
}

test "a sheet fits a phone, before and after it's checked" {
  long = Card {
    ..dated("W".repeat(80), -99_998, school: "S".repeat(60), rights: 2),
    note: "n".repeat(90),
  }

  tab = open_appraisal(cards: collection + [long])
  tab.resize(each(320, 720), 640)
  tab.click("Accept {claimed(tab, "Swing")} for Swing")
  tab.type("Your year for Watch", "1640s")
  expect not tab.overflows_horizontally(css("html"))
    and not tab.overflows_horizontally(css(".sheet"))
  expect not tab.overflows_horizontally(css("[aria-pressed=true]"))
  expect tab.bounding_box("Your year for {long.title}").width >= 80.0
  finish_sheet(tab, years: [(long.title, "9999")])
  expect not tab.overflows_horizontally(css("html"))
    and not tab.overflows_horizontally(css(".results"))
}

const baroque_early: List<(Str, Str)> = [
  ("Matthew", "1530"), ("Watch", "1582"), ("Meninas", "1576"),
]

fn misdated(tab: BrowserTab) -> List<Text> { tab.texts(css(".misdated :is(h2, p)")) }

test "a misdated school is relearned beside her anchors, and right years end its notice" {
  tab = open_appraisal()
  finish_sheet(tab, years: baroque_early)
  tab.click(each("Drill", "Timeline"))
  expect misdated(tab) == [
    "Baroque: misdated too early",
    "3 of the 3 cards you've appraised were too early, typically by 70 years.",
  ]

  tab.click("Relearn Baroque")
  tab.reload()
  expect tab.texts(css(".hang .date")) == ["1495–1498", "1600", "1642", "1656", "1767"]
  expect tab.texts(css(".pinned .title")) == ["Supper", "Swing"]
  expect tab.texts(css(".ties p")) == [
    "Matthew comes 102 years after Supper.",
    "Watch comes 125 years before Swing.",
    "Meninas comes 111 years before Swing.",
  ]

  tab.click("Hide the dates")
  expect asked(tab).size == 3 and baroque_early.all(((title, year)) => claimed(tab, title) == year)
  finish_sheet(tab)
  expect misdated(tab).is_empty() and progress(tab)[0] == "5 of 8 anchored"
}

test "wrong years that go both ways make no notice" {
  tab = open_appraisal()
  finish_sheet(tab, years: baroque_early[..2] + [("Meninas", "1736")])
  expect tab.texts(css("h1")) == ["2 of 5 years right"] and misdated(tab).is_empty()
}

test "with every year a century late, one notice lists the schools, and she can still play" {
  tab = open_own_deck(List.filled_by(9, i => {
    dated("Work {i}", 1500 + 30 * i, school: ["Fog", "Tin", "Wax"][i / 3], rights: 2)
  }))

  for _ in 0..2 {
    tab.click("Appraise dates")
    for title in asked(tab) {
      tab.type("Your year for {title}", "{card_named(tab, title).span.from + 100}")
    }

    tab.click("Check the sheet")
  }

  notice = ["3 schools misdated too late"] + ["Fog", "Tin", "Wax"].map(school => {
    "{school}: 3 of the 3 cards you've appraised were too late, typically by 100 years."
  })

  expect misdated(tab) == notice and progress(tab)[0] == "0 of 9 anchored"
  tab.click("Next row")
  expect tab.count(css(".pinned")) == 0
  play(tab, "1111")
  expect misdated(tab) == notice

  tab.click("Relearn Tin")
  expect tab.texts(css(".ties p"))
    == ["Work 3 is dated 1590.", "Work 4 is dated 1620.", "Work 5 is dated 1650."]
  tab.click("Hide the dates")
  finish_sheet(tab)
  expect tab.texts(css(".misdated h2")) == ["Fog: misdated too late", "Wax: misdated too late"]
}

const mannerism_late: List<(Str, Str)> = [
  ("Deposition", "1660"), ("Neck", "1670"), ("Venus", "1680"),
]

test "appraising both readings can point to one, whose Rebuild is then the main button" {
  (years, pointer, main_button) = each(
    (baroque_early, "Baroque", "Rebuild Baroque"),
    (mannerism_late, "Mannerism", "Rebuild Mannerism"),
    (baroque_early + mannerism_late, "neither school", "Rebuild Mannerism"),
    (List<(Str, Str)>(), "neither school", "Rebuild Mannerism"),
  )

  tab = open_shifted(collection)
  figures = tab.texts(css(".shift :is(h2, p, small)"))
  expect figures[1]
    == "3 of the 3 cards you've tried went that way, typically by 121 years or more."
  expect tab.count(css(".shift strong")) == 0
  tab.click("Timeline")
  tab.click("Appraise both schools")
  expect asked(tab).sorted() == ["Deposition", "Matthew", "Meninas", "Neck", "Venus", "Watch"]

  finish_sheet(tab, years: years)
  expect tab.texts(css(".shift strong")) == ["Your years point to {pointer}."]
  expect tab.texts(css(".shift button:not(.second)")) == [main_button]
  expect tab.texts(css(".shift :is(h2, p, small)")) == figures

  drill(tab, "Supper Deposition Neck Venus Swing")
  expect tab.texts(css(".remarks p")).count(text => text.contains("its miss stands")) == 3
}

test "either reading can be rebuilt while Baroque is barred, and neither pins it" {
  tab = open_shifted(collection)
  tab.click("Appraise both schools")
  finish_sheet(tab, years: baroque_early)
  tab.click(each("Rebuild Baroque", "Rebuild Mannerism"))
  expect tab.texts(css(".pinned .title")) == ["Supper", "Swing"]
  tab.click("Hide the dates")
  finish(tab, "Supper Deposition Neck Venus Matthew Watch Meninas Swing")
  expect tab.count(css(".shift")) == 0 and misdated(tab)[0] == "Baroque: misdated too early"
}

fn edit_watch(tab: BrowserTab, field: Str, text: Str) {
  tab.click("Cards")
  tab.click(css("[aria-label^='Edit Watch']"))
  tab.type(css("dialog [placeholder^='{field}']"), text)
  tab.click("Save")
}

test "a new title ends an appraisal and keeps a wrong year, and new dates clear it" {
  tab = open_appraisal()
  finish_sheet(tab, years: [("Watch", "1700")])
  tab.click("Appraise dates")
  edit_watch(tab, "Olympia", "Watchmen")
  tab.click("Drill")
  expect tab.is_visible("Deal a row of my cards")
  tab.click("Timeline")
  expect tab.texts(css(".wrong p")) == ["Watchmen (1642): your year was 1700, 58 years too late."]

  edit_watch(tab, "1863", "1641")
  tab.click("Timeline")
  expect tab.is_visible("Your latest years are all right.")
}

// The page saved this before it had appraisals, one card into a rebuild.
const older_deck: Str = embed "before_appraisals.json"

test "an older deck opens with its cards, answers, anchors and notice, and the row under way" {
  tab = open_saved(:invented, older_deck)
  expect row(tab) == ["Supper", "Neck", "Swing"] and hand(tab) == ["Matthew", "Venus", "Deposition"]
  tab.click("Timeline")
  expect tab.texts(css(".shift p"))
    == ["3 of the 3 cards you've tried went that way, typically by 107 years or more."]
  tab.click("Cards")
  expect tab.texts(css(".standing"))
    == ["Anchor", "Too late", "Too late", "Too late", "In doubt", "In doubt", "Anchor"]
  tab.click("Drill")
  play(tab, "332")
  expect tab.texts(css("h1")) == ["A clean row"]
}

fn set_margin(tab: BrowserTab, years: Int) {
  tab.click("Timeline")
  tab.click("{years} years")
}

fn chosen_margin(tab: BrowserTab) -> List<Text> { tab.texts(css(".margin [aria-pressed=true]")) }

test "a year that she types is right within the margin, which both sheets name" {
  (margin, title, typed, verdict) = each(
    (5, "Supper", "1490", "Right"),
    (5, "Supper", "1503", "Right"),
    (5, "Supper", "1489", "6 years too early"),
    (5, "Supper", "1504", "6 years too late"),
    (10, "Altar", "15 BC", "Right"),
    (10, "Altar", "6", "Right"),
    (10, "Altar", "7", "11 years too late"),
    (50, "Watch", "1692", "Right"),
    (50, "Watch", "1693", "51 years too late"),
  )

  tab = open_own_deck(collection + [dated("Altar", -4, rights: 2)])
  set_margin(tab, margin)
  tab.click("Appraise dates")
  expect tab.has_text(css("hgroup p"), "Within {margin} years is right.")
  finish_sheet(tab, years: [(title, typed), ("Altar", "5 BC")])
  expect tab.has_text(css("hgroup p"), "within {margin} years of the true dates")
  expect result(tab, title, ".verdict") == [verdict]
  expect tab.is_visible("Barred only by its year") == (verdict != "Right")
  expect progress(tab)[0] == "{5 + Int(verdict == "Right")} of 9 anchored"
}

test "the shaded stretch runs from the first right year to the last" {
  tab = open_own_deck(collection[..2])
  set_margin(tab, 5)
  (typed, side) = each(("1490", 0.0), ("1503", 1.0))
  tab.click("Appraise dates")
  finish_sheet(tab, years: [("Supper", typed)])
  (shade, hers) = (tab.bounding_box(css(".grace")), tab.bounding_box(css(".marks .hers")))
  expect (shade.x + side * shade.width - hers.x - hers.width / 2.0).abs() < 0.1
}

const baroque_near: List<(Str, Str)> = [("Matthew", "1588"), ("Watch", "1627"), ("Meninas", "1638")]

test "a stricter margin applies to the years that she has typed, and can be taken back" {
  tab = open_appraisal()
  finish_sheet(tab, years: baroque_near)
  tab.click("Timeline")
  (screen, deck) = (tab.screen(), saved(tab))
  expect tab.is_visible("5 of 8 cards anchored, after 0 rows.") and misdated(tab).is_empty()
  expect tab.is_visible("Your latest years are all right.")

  tab.click("10 years")
  expect tab.is_visible("2 of 8 cards anchored, after 0 rows.")
  expect tab.count(css(".wrong-years .year")) == 3
    and tab.texts(css(".wrong p")) == [
      "Matthew (1600): your year was 1588, 12 years too early.",
      "Watch (1642): your year was 1627, 15 years too early.",
      "Meninas (1656): your year was 1638, 18 years too early.",
    ]
  expect misdated(tab) == [
    "Baroque: misdated too early",
    "3 of the 3 cards you've appraised were too early, typically by 15 years.",
  ]
  tab.click("Cards")
  expect tab.texts(css(".standing")).count(it => it == "Barred only by its year") == 3
  tab.click("Drill")
  expect tab.texts(css("h1")) == ["2 of 5 years right"]

  set_margin(tab, 20)
  expect tab.screen() == screen and saved(tab) == deck

  tab.click("10 years")
  tab.click("Relearn Baroque")
  tab.click("Hide the dates")
  expect asked(tab).size == 3 and baroque_near.all(((title, year)) => claimed(tab, title) == year)
}

test "a wider margin lifts a bar and ends a notice, and leaves the other years as far out" {
  tab = open_appraisal()
  finish_sheet(tab, years: [("Matthew", "1570")] + baroque_early[1..])
  expect misdated(tab)[1]
    == "3 of the 3 cards you've appraised were too early, typically by 60 years."

  set_margin(tab, 50)
  expect tab.count(css("[aria-label='Matthew, 1600: Anchor']")) == 1 and misdated(tab).is_empty()
  expect tab.texts(css(".wrong p")) == [
    "Watch (1642): your year was 1582, 60 years too early.",
    "Meninas (1656): your year was 1576, 80 years too early.",
  ]
}

test "the margin can change which school her years point to, but not the shift or its misses" {
  tab = open_shifted(collection)
  tab.click("Timeline")
  words = tab.bounding_box(css(".remembered"))
  expect words.y + words.height <= tab.bounding_box(css(".ghost")).y

  tab.click("Appraise both schools")
  finish_sheet(tab, years: baroque_near)
  expect tab.texts(css(".shift strong")) == ["Your years point to neither school."]
  (figures, closeness) = (tab.texts(css(".shift :is(h2, p, small)")), progress(tab)[1])

  set_margin(tab, 10)
  expect tab.texts(css(".shift strong")) == ["Your years point to Baroque."]
  expect tab.texts(css(".shift :is(h2, p, small)")) == figures
  tab.click("Drill")
  expect progress(tab)[1] == closeness

  drill(tab, "Supper Deposition Neck Venus Swing")
  expect tab.texts(css(".remarks p")).count(text => text.contains("its miss stands")) == 3
}

test "each deck keeps its own margin after a reload, in another tab and after starting over" {
  tab = open_shifted(collection)
  deck = each("My own cards", "A sample trainee")
  tab.type("Deck", deck)
  other = open_tab("/?screen=timeline")
  expect chosen_margin(other) == ["20 years"]
  set_margin(tab, 5)
  tab.reload()
  expect chosen_margin(tab) == ["5 years"] and chosen_margin(other) == ["5 years"]

  tab.click("Cards")
  tab.click("Start over")
  tab.click("Forget my answers")
  tab.click("Timeline")
  expect chosen_margin(tab) == ["5 years"]
  expect tab.has_text(
    css("hgroup p"),
    if deck == "My own cards" { "after 0 rows" } else { "after 19 rows" },
  )
  tab.type("Deck", "Invented history")
  expect chosen_margin(tab) == ["20 years"]
}

test "a margin that bars a pinned card ends the row, in every tab, and she's told" {
  tab = open_round([guessed(dated("Oak", 1500, rights: 2), 1508)], [dated("Lark", 1450)])
  other = open_tab("/")
  set_margin(tab, 10)
  expect row(other) == ["Oak"] and tab.count(css(".toast")) == 0

  tab.click("5 years")
  expect tab.has_text(css(".toast"), "Your unfinished row has ended")
  other.reload()
  expect row(other).is_empty() and other.count(css(".alert")) == 0
}

test "a sheet keeps what she has typed when another tab changes the margin" {
  tab = open_appraisal()
  finish_sheet(tab, years: baroque_near)
  tab.click("Appraise dates")
  tab.type("Your year for Watch", "1630")
  other = open_tab("/")
  set_margin(other, 10)
  expect other.has_text(css(".toast"), "Your unfinished sheet has new claims")
  expect tab.has_text(css("hgroup p"), "Within 10 years")
    and tab.value("Your year for Watch") == "1630"
  expect baroque_near.all(((title, year)) => claimed(tab, title) == year)
}

test "Relearn doesn't tie a card to itself once a wider margin has made it an anchor" {
  tab = open_appraisal()
  finish_sheet(tab, years: baroque_near)
  set_margin(tab, 10)
  tab.click("Relearn Baroque")
  ties = tab.texts(css(".ties p"))
  set_margin(tab, 20)
  tab.click("Drill")
  expect ties.size == 3 and tab.texts(css(".ties p")) == ties
}

test "a false claim that she accepted stays wrong within a wider margin, and she's told why" {
  tab = open_appraisal(cards: [guessed(collection[4], 1570), collection[1]])
  tab.click("Accept 1570 for Matthew")
  tab.click("Check the sheet")
  expect tab.count(css(".why-wrong")) == 0

  set_margin(tab, 50)
  why = "The margin is for years that you type, and not for a claim that you accept."
  expect tab.texts(css(".wrong p"))
    == ["Matthew (1600): your year was 1570, 30 years too early.", why]
  tab.click("Drill")
  expect result(tab, "Matthew", ":is(.verdict, .why-wrong, .standing)")
    == ["30 years too early", why, "Barred only by its year"]
}

// The page saved this before it had margins, two cards into a second sheet.
const deck_with_years: Str = embed "before_margins.json"

test "an older deck opens at 20, with its years, anchors and notice, and the sheet under way" {
  tab = open_saved(:invented, deck_with_years)
  expect tab.value("Your year for Watch") == "1640" and tab.is_visible("3 cards have no year yet.")
  tab.click("Timeline")
  expect chosen_margin(tab) == ["20 years"]
    and tab.is_visible("2 of 5 cards anchored, after 0 rows.")
  expect misdated(tab)[1]
    == "3 of the 3 cards you've appraised were too early, typically by 60 years."

  tab.click("50 years")
  expect tab.is_visible("3 of 5 cards anchored, after 0 rows.") and misdated(tab).is_empty()
}

test "two thousand wrong years can be drawn, listed and relearned, on a phone" {
  set_time_limit(120s)

  tab = open_own_deck(List.filled_by(2000, i => {
    card = dated("Work {i}", 1000 + i / 2, school: "School {i / 25}", rights: 2)
    guessed(Card { ..card, id: i }, 1100 + i / 2)
  }))

  tab.resize(360, 640)
  tab.click("Timeline")
  expect tab.texts(css(".misdated h2")) == ["80 schools misdated too late"]
  expect tab.count(css(".wrong li")) == 2000 and tab.count(css(".wrong-years .year")) == 2000
  expect not tab.overflows_horizontally(css("html"))

  tab.click("Relearn School 7")
  expect tab.count(css(".ties li")) == 6 and not tab.overflows_horizontally(css("html"))
  tab.click("Hide the dates")
  finish_sheet(tab)
  expect misdated(tab)
    .has("School 7: 19 of the 25 cards you've appraised were too late, typically by 100 years.")
}

test "the margin can bar two thousand anchors at once, and free them again" {
  set_time_limit(120s)

  tab = open_own_deck(List.filled_by(2000, i => {
    card = dated("Work {i}", 1000 + i / 2, school: "School {i / 25}", rights: 2)
    guessed(Card { ..card, id: i }, 1015 + i / 2)
  }))

  set_margin(tab, 10)
  expect tab.texts(css(".misdated h2")) == ["80 schools misdated too late"]
  expect tab.count(css(".wrong li")) == 2000
  tab.click("20 years")
  expect tab.is_visible("2000 of 2,000 cards anchored, after 0 rows.") and misdated(tab).is_empty()
}
