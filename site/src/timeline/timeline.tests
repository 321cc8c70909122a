import test_tabs { BrowserTab, css, open_blank_tab, open_tab, role, wait }
import ../rules/card
import ../rules/examples { SavedDeck, event, guessed, known, slipped }
import ../scenes { dated, drill, open_invented_deck, open_own_deck }

with test_tabs

fn open_timeline(cards: [Card], outcomes: [Outcome] = []) -> BrowserTab {
  tab = open_invented_deck(SavedDeck { cards, rounds: 7, outcomes })
  tab.click("Timeline")
  tab
}

fn mixed_deck() -> List<Card> {
  fog = [(1700, 40), (1720, 100), (1750, 60)].map(
    ((year, by)) => slipped(year, "Fog", :early, u32(by), passed: 1400, also_passed: [1510])
  )
  tin = [slipped(1500, "Tin", :late, 90), known(1510, school: "Tin"), known(1550, school: "Tin")]
  [known(1400), event(1800), slipped(1600, "Wax", :early, 1), event(1610, school: "Wax")]
    + fog
    + tin
}

// The years that a shape covers, read off the screen by the dots for 1400 and 1800.
fn years_under(tab: BrowserTab, selector: Str, overhang: F64) -> (F64, F64) {
  first = tab.bounding_box(css("[aria-label^='1400,']"))
  last = tab.bounding_box(css("[aria-label^='1800,']"))
  shape = tab.bounding_box(css(selector))
  origin = first.x + first.width / 2.0
  years_a_pixel = 400.0 / (last.x - first.x)
  from = 1400.0 + (shape.x + overhang - origin) * years_a_pixel
  to = 1400.0 + (shape.x + shape.width - overhang - origin) * years_a_pixel
  (from.round(), to.round())
}

test "each school has a lane, and misses are listed unless they moved with their school" {
  tab = open_timeline(mixed_deck())
  expect tab.is_visible("3 of 10 cards anchored, after 7 rows.")
  expect tab.texts(css(".name strong")) == ["Tin", "Wax", "Fog", "No school"]
  expect tab.texts(css(".name small"))
    == ["2 of 3 anchored", "0 of 2 anchored", "0 of 3 anchored", "1 of 2 anchored"]
  expect tab.texts(css(".misses p, .misses small")) == [
    "1500 was at least 90 years too late.",
    "A stray: you have 2 of its schoolmates in place.",
    "1600 was at least 1 year too early.",
    "It's too soon to tell whether its school has moved too.",
  ]
}

// Three cards that went the same way past 1400 and 1410, or past 1800 and 1810.
fn slid(school: Str, from: Int, direction: card.Direction, years: u32) -> List<Card> {
  passed = if direction == :early { 1400 } else { 1800 }
  List.filled_by(3, i => slipped(from + i, school, direction, years, passed: passed, also_passed: [
    passed + 10,
  ]))
}

fn untried_posts() -> List<Card> { [event(1400), event(1410), event(1800), event(1810)] }

test "every shifted school has one notice, and none offers a rebuild until she has an anchor" {
  cards = untried_posts()
    + slid("Wax", 1700, :late, 110)
    + slid("Fog", 1500, :early, 100)
    + slid("Tin", 1600, :late, 210).first_items(2)
    + [event(1650, school: "Tin")]
  tab = open_timeline(cards)
  expect tab.texts(css(".shift h2, .shift p")) == [
    "Fog: a whole school remembered too early",
    "3 of the 3 cards you've tried went that way, typically by 100 years or more.",
    "Wax: a whole school remembered too late",
    "3 of the 3 cards you've tried went that way, typically by 110 years or more.",
  ]
  expect tab.count(css(".shift button")) == 0
  expect tab.texts(css(".shift small"))
    == List.filled(2, "Earn an anchor, and you can rebuild it around that.")
  tab.close()

  expect open_timeline(cards + [known(1900)]).texts(css(".shift button"))
    == ["Rebuild Fog", "Rebuild Wax"]
}

test "a stray is told why it's one" {
  strays = [
    slipped(1510, "Fog", :late, 5), slipped(1600, "Tin", :late, 5), slipped(1700, "", :early, 5),
  ]
  tab = open_timeline(untried_posts() + slid("Fog", 1500, :early, 100) + strays)
  expect tab.texts(css(".misses strong, .misses small")) == [
    "1700",
    "A stray, with no schoolmates.",
    "1510",
    "A stray: the rest of its school has gone the other way.",
    "1600",
    "A stray, with no schoolmates.",
  ]
}

test "a shifted school and a stray are drawn where she remembers them" {
  tab = open_timeline(mixed_deck())
  expect years_under(tab, ".shifted .band", 11.0) == (1700.0, 1750.0)
  expect years_under(tab, ".ghost", 11.0) == (1640.0, 1690.0)
  expect years_under(tab, ".slip[data-tone=late]", 0.0) == (1500.0, 1590.0)
}

test "the words for a narrow school's outline are clear of it, even at the end of the track" {
  (direction, years) = each((card.Direction.late, 200), (:late, 900), (:early, 900))
  tab = open_timeline(untried_posts() + slid("Fog", 1500, direction, u32(years)))
  expect tab.texts(css(".remembered")) == ["as you remember it"]
  words = tab.bounding_box(css(".remembered"))
  (outline, track) = (tab.bounding_box(css(".ghost")), tab.bounding_box(css(".shifted .track")))
  expect track.y + 1.0 < words.y and words.y + words.height <= outline.y
  expect track.x <= words.x and words.x + words.width <= track.x + track.width + 0.5
  expect words.x < outline.x + outline.width and outline.x < words.x + words.width
}

test "each row's gap is a bar in proportion to the widest" {
  outcomes = [
    Outcome { round: 3, mistakes: 0, gap: 80 },
    Outcome { round: 5, mistakes: 2, gap: 20 },
  ]
  tab = open_timeline(mixed_deck(), outcomes: outcomes)
  expect tab.has_text(css(".summary"), "was 20 years in your latest row, and 80 at its widest")
  expect tab.attribute(css(".clean"), "aria-label") == "Row 3: 80 years, 0 mistakes"
  expect tab.attribute(css("[aria-label='Row 5: 20 years, 2 mistakes']"), "style") == "height: 25%;"
}

test "a row's typical gap is the higher of its middle two, unlike a notice's years" {
  tab = open_own_deck([
    dated("Oak", 1500, rights: 2),
    dated("Elm", 1600, rights: 2),
    dated("Lark", 1510),
  ])
  drill(tab, "Oak Lark Elm")
  tab.click("Timeline")
  expect tab.has_text(
    css(".summary"),
    "The typical gap was 90 years in your latest row, and 90 at its widest.",
  )
}

test "the sample trainee's school can be rebuilt, and her answers aren't mixed with the visitor's" {
  tab = open_tab("/")
  tab.click("See a trainee who has shifted a school")
  expect tab.texts(css(".shift h2")) == ["Harbor School: a whole school remembered too early"]
  tab.click("Rebuild Harbor School")
  expect tab.is_visible("Rebuild Harbor School around dates you know")
  tab.back()
  tab.type("Deck", "Invented history")
  expect tab.is_visible("0 of 48 cards anchored, after 0 rows.")
  expect tab.is_visible("No card is out of place by itself.")
}

test "a row's gap and mistakes can be read without a mouse" {
  tab = open_timeline(mixed_deck(), outcomes: [Outcome { round: 5, mistakes: 2, gap: 20 }])
  tab.press_in("Rebuild Tin", "tab")
  wait(1s)
  expect tab.texts(role(:tooltip)) == ["Row 5: 20 years, 2 mistakes"]
}

// Whether the middle of the first card's dot lies under the second's.
fn is_under(tab: BrowserTab, title: Str, other: Str) -> Bool {
  dot = tab.bounding_box(css("[aria-label^='{title},']"))
  cover = tab.bounding_box(css("[aria-label^='{other},']"))
  cover.x <= dot.x + dot.width / 2.0 <= cover.x + cover.width
    and cover.y <= dot.y + dot.height / 2.0 <= cover.y + cover.height
}

test "a period doesn't hide an event that falls within it" {
  tab = open_timeline([dated("Golden Age", 1601, to: 1700), dated("Watch", 1642)])
  expect not is_under(tab, "Watch", "Golden Age")
}

test "however their dates overlap, no card is drawn over another" {
  spans = [(0, 0), (0, 0), (0, 1), (0, 2), (0, 2), (1, 1), (1, 2), (1, 3), (2, 2), (3, 3)]
  cards = List.filled_by(spans.size, id => {
    Card { ..dated("Work {id}", 1500 + 50 * spans[id].0, to: 1500 + 50 * spans[id].1), id }
  })

  tab = open_timeline(cards)
  tab.resize(each(1280, 360), 900)
  for one in cards {
    expect cards.filter(other => is_under(tab, one.title, other.title)) == [one]
  }
}

fn appraised_deck() -> List<Card> {
  [
    guessed(known(1400), 1420),
    event(1800),
    guessed(known(1700, school: "Fog"), 1900),
    guessed(event(1720, school: "Fog", answers: [:right]), 1900),
    guessed(known(1500), 1300),
  ]
}

test "every wrong year is listed, and no right one" {
  tab = open_timeline(appraised_deck())
  expect tab.texts(css(".wrong :is(p, small)")) == [
    "1500 (1500): your year was 1300, 200 years too early.",
    "Barred only by its year.",
    "1700 (1700): your year was 1900, 200 years too late.",
    "Barred only by its year.",
    "1720 (1720): your year was 1900, 180 years too late.",
  ]
  tab.close()

  expect open_timeline(appraised_deck()[..2]).is_visible("Your latest years are all right.")
}

test "every wrong year is drawn where she has it, even beyond the deck's dates or on another" {
  tab = open_timeline(appraised_deck())
  expect tab.count(css(".wrong-years .year")) == 3
  expect years_under(tab, "[aria-label^='Your year for 1500,']", 5.0) == (1300.0, 1300.0)
  expect years_under(tab, "[aria-label^='Your year for 1720,']", 5.0) == (1900.0, 1900.0)
  expect years_under(tab, "[data-tone=early] > .reach", 0.0) == (1300.0, 1500.0)
  expect not is_under(tab, "Your year for 1700", "Your year for 1720")

  tab.resize(360, 640)
  expect not tab.overflows_horizontally(css("html"))
}

test "the margin can be set by the keys, or by touch on a phone" {
  tab = open_blank_tab()
  tab.add_touch_screen()
  tab.resize(320, 640)
  tab.visit("/?screen=timeline")
  expect tab.texts(css(".margin button")) == ["5 years", "10 years", "20 years", "50 years"]
  expect tab.has_text(css(".margin small"), "A year that you type is right if it's this near.")
  expect not tab.overflows_horizontally(css("html"))

  tab.press_in("Appraise dates", "tab")
  tab.press("enter")
  expect tab.texts(css(".margin [aria-pressed=true]")) == ["5 years"] and tab.is_focused("5 years")
  tab.tap("50 years")
  expect tab.texts(css(".margin [aria-pressed=true]")) == ["50 years"]
}
