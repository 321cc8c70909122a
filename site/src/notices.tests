// What it takes for a notice to go, followed through the page on one small deck of her own.
import test_tabs { BrowserTab, css }
import ./paintings { open_shifted, paintings }
import ./rules/card { Card }
import ./scenes {
  card_named, dated, drill, finish, hand, notice, open_own_deck, row, saved, verdicts,
}

with test_tabs

const too_late: List<Text> = [
  "Mannerism: a whole school remembered too late",
  "3 of the 3 cards you've tried went that way, typically by 107 years or more.",
  "Those misses were mostly against Baroque, so it may instead be that school that you have too early.",
]

const offer = "Appraise both schools"

test "a notice goes when a corrected date shows that the misses never went past that card" {
  for (year, expected) in [("1500", List<Text>()), ("1599", too_late)] {
    tab = open_shifted(paintings)
    tab.click("Cards")
    tab.click("Edit Matthew")
    tab.type(css("dialog [aria-label=When]"), year)
    tab.click("Save")
    tab.click("Timeline")
    expect notice(tab) == expected
    tab.close()
  }
}

// How Deposition, Neck and Venus stand.
fn standings(tab: BrowserTab) -> List<Text> {
  ["Deposition", "Neck", "Venus"].map(title => "{card_named(tab, title).standing(:twenty).label}")
}

fn stands(title: Str, tester: Str) -> Text {
  "{title} is right in this row, but its miss stands until you have it right against a card such as “{tester}”."
}

test "an easy row is marked right, but leaves the misses and the notice as they were" {
  tab = open_shifted(paintings)
  before = saved(tab)
  drill(tab, "Supper Deposition Neck Venus Swing")
  expect tab.texts(css("h1")) == ["A clean row"] and saved(tab).level == before.level + 1
  for _ in 0..2 {
    expect verdicts(tab) == ["Right", "Right", "Right"] and notice(tab) == too_late
    expect tab.texts(css(".remarks p"))
      == ["Deposition", "Neck", "Venus"].map(title => stands(title, "Matthew"))
    tab.reload()
  }

  for _ in 0..2 { drill(tab, "Supper Deposition Neck Venus Swing") }
  expect standings(tab) == ["Too late", "Too late", "Too late"]
  expect card_named(tab, "Neck") == Card { ..before.cards[2], last_round: 4 }
}

fn open_with_closer_anchors() -> BrowserTab {
  open_shifted(paintings, others: [
    dated("Hunters", 1565, rights: 2),
    dated("Orgaz", 1586, school: "Mannerism", rights: 2),
  ])
}

test "a schoolmate doesn't test a held miss, however close it is" {
  tab = open_with_closer_anchors()
  drill(tab, "Supper Deposition Neck Venus Orgaz Swing")
  expect standings(tab) == ["Too late", "Too late", "Too late"] and tab.count(css(".shift")) == 1
}

test "a close card from outside the school clears the misses, though they never went past it" {
  tab = open_with_closer_anchors()
  drill(tab, "Supper Deposition Neck Venus Hunters Swing")
  expect standings(tab) == ["Right once", "Right once", "Right once"] and notice(tab).is_empty()
  expect tab.texts(css(".remarks p")).is_empty()
}

test "once the notice has gone, any right answer clears a miss" {
  tab = open_with_closer_anchors()
  drill(tab, "Supper Deposition Hunters Swing")
  expect standings(tab) == ["Right once", "Too late", "Too late"] and notice(tab).is_empty()
  drill(tab, "Supper Neck Swing")
  expect standings(tab) == ["Right once", "Right once", "Too late"]
}

test "a miss that stands is still explained when the cards that it went past have gone" {
  tab = open_shifted(paintings)
  drill(tab, "Supper Neck Swing")
  tab.click("Cards")
  for title in ["Matthew", "Watch"] { tab.click("Remove {title}") }
  tab.click("Drill")
  expect tab.texts(css(".remarks p"))
    == ["Neck is right in this row, but its miss stands until it's asked again."]
}

const in_order = "Supper Deposition Neck Venus Matthew Watch Swing"

// Starts a rebuild, and gives the titles that are pinned and those that are asked, in order of
// date.
fn rebuild(tab: BrowserTab, school: Str) -> (Text, Text) {
  tab.click("Rebuild {school}")
  shown = tab.texts(css(".hang .title"))
  expect tab.count(css(".hang .date")) == shown.size
  tab.click("Hide the dates")
  (pinned, asked) = (row(tab), hand(tab))
  expect shown.sorted() == (pinned + asked).sorted()
  (pinned.join(" "), shown.filter(title => asked.has(title)).join(" "))
}

test "a rebuild asks a card that the school went past, and a clean row ends the notice" {
  tab = open_shifted(paintings)
  expect rebuild(tab, "Mannerism") == ("Supper Swing", "Deposition Neck Venus Matthew")
  finish(tab, in_order)
  expect tab.texts(css("h1")) == ["A clean row"] and notice(tab).is_empty()
}

test "a rebuild with the same fault leaves the notice, though the school's cards are marked right" {
  tab = open_shifted(paintings)
  _ = rebuild(tab, "Mannerism")
  finish(tab, "Supper Matthew Watch Deposition Neck Venus Swing")
  expect verdicts(tab) == ["Too early", "Right", "Right", "Right"] and notice(tab) == too_late
}

// She has made the same misses one at a time, so the Baroque cards are still anchors.
fn open_shifted_slowly(others: [Card] = []) -> BrowserTab {
  tab = open_own_deck(paintings + others)
  for title in ["Deposition", "Neck", "Venus"] { drill(tab, "Supper Matthew Watch {title} Swing") }
  expect notice(tab) == too_late
  tab
}

test "a rebuild pins the card that tests its misses, if that's an anchor" {
  expect rebuild(open_shifted_slowly(), "Mannerism")
    == ("Supper Matthew Watch Swing", "Deposition Neck Venus")
}

test "the second reading can be rebuilt from the drill or the Timeline, which ends the notice" {
  tab = open_shifted(paintings)
  tab.click(each("Drill", "Timeline"))
  expect tab.texts(css(".shift button")) == [offer, "Rebuild Mannerism", "Rebuild Baroque"]
  expect rebuild(tab, "Baroque") == ("Supper Swing", "Deposition Neck Venus Matthew Watch")
  tab.reload()
  expect tab.texts(css("h1")) == ["Hang Baroque again"]
  finish(tab, in_order)
  expect tab.texts(css("h1")) == ["A clean row"] and notice(tab).is_empty()
}

test "the second reading's cards are asked even if they're anchors" {
  expect rebuild(open_shifted_slowly(), "Baroque")
    == ("Supper Swing", "Deposition Neck Venus Matthew Watch")
}

test "with no anchor, neither reading has a Rebuild button" {
  tab = open_own_deck(paintings[1..6])
  drill(tab, "Matthew Watch Deposition Neck Venus")
  expect notice(tab) == too_late and tab.texts(css(".shift button")) == [offer]
}

test "the second reading has no button if her only anchors are its own" {
  tab = open_own_deck(paintings[1..6])
  for title in ["Deposition", "Neck", "Venus"] { drill(tab, "Matthew Watch {title}") }
  expect notice(tab) == too_late and tab.texts(css(".shift button")) == [offer, "Rebuild Mannerism"]
}

// The program used to deal such a round, so a saved deck may have one under way.
test "a saved rebuild that has no tester still opens, and can't clear the misses" {
  tab = open_shifted(paintings)
  before = saved(tab).cards.map(card => card.answers)
  drill(tab, "Supper Deposition Neck Venus Swing", purpose: :rebuild("Mannerism"))
  expect saved(tab).cards.map(card => card.answers) == before and notice(tab) == too_late
  expect tab.texts(css(".remarks p")).has(stands("Neck", "Matthew"))
}

// With anchors this near to Mannerism, its rebuild has Matthew but no room for Watch.
fn open_shifted_among_near_anchors() -> BrowserTab {
  near = [("Tempest", 1508), ("Athens", 1511), ("Isenheim", 1516)]
  open_shifted_slowly(others: near.map(((title, year)) => dated(title, year, rights: 2)))
}

test "failing a rebuild that has just one of the cards that she went past leaves the notice" {
  tab = open_shifted_among_near_anchors()
  expect rebuild(tab, "Mannerism") == ("Tempest Athens Isenheim Matthew", "Deposition Neck Venus")
  finish(tab, "Tempest Athens Isenheim Matthew Deposition Neck Venus")
  for screen in ["Drill", "Timeline"] {
    tab.click(screen)
    expect notice(tab) == too_late.map(line => line.replace("107", "65"))
    expect tab.is_visible("Rebuild Mannerism")
      and not tab.screen().lower_ascii().contains("too soon")
  }
}

test "a drill that has the same misses leaves the notice, by the new misses' years" {
  tab = open_shifted_among_near_anchors()
  drill(tab, "Supper Matthew Deposition Neck Venus Swing")
  for _ in 0..2 {
    expect notice(tab) == too_late.map(line => line.replace("107", "65"))
    tab.reload()
  }
}

test "the notice ends if she's right about a card that tests the misses, even as she misses again" {
  tab = open_shifted_among_near_anchors()
  (order, causes) = each(
    ("Supper Matthew Deposition Neck Venus Watch Swing", 3),
    ("Supper Deposition Neck Venus Matthew Swing", 0),
  )
  drill(tab, order)
  expect notice(tab).is_empty()
  expect tab.texts(css(".cause"))
    == List.filled(causes, "It's too soon to tell whether its school has moved too.")
}
