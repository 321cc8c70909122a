import json
import test_tabs { BrowserTab, css, open_blank_tab, open_tab, wait }
import ../rules/card { Card }
import ../rules/deck { Deck }
import ../rules/examples { SavedDeck }
import ../rules/span { Year }
import ../scenes { dated, hand, open_invented_deck, open_round, posts, row, saved, slot }

with test_tabs

fn start() -> BrowserTab {
  open_round(posts(), [dated("Wren", 1650), dated("Lark", 1450)])
}

fn lift(tab: BrowserTab, title: Str) {
  tab.point_at(css(".title", text: title), 10, 5)
  tab.pointer_down()
}

// The cards slide as the pointer comes near, so this aims at where a gap was to begin with.
fn carry_to_gap(tab: BrowserTab, number: Int) {
  gap = tab.bounding_box(css(".gap", text: "{number}"))
  wall = tab.bounding_box(css(".wall"))
  for y in [150.0, 120.0] {
    tab.point_at(css(".wall"), gap.x + gap.width / 2.0 - wall.x, y)
    wait(300ms)
  }
}

test "a gap's button or its digit places the next card, and no date is shown" {
  tab = start()
  tab.click("Put Wren before Ash")
  expect not tab.is_visible("Check the row")
  tab.press("9")
  tab.press("1")
  expect row(tab) == ["Lark", "Oak", "Elm", "Wren", "Ash"] and hand(tab).is_empty()
  expect tab.is_focused("Check the row")
  for year in ["1450", "1500", "1600", "1650", "1700"] { expect not tab.screen().contains(year) }
}

// A note, a tooltip or a picture could give a date away as well as the date itself.
fn drawn_with(years: [Year], note: Str) -> List<Text> {
  cards = List.filled_by(4, id => {
    Card {
      ..dated(["Oak", "Elm", "Wren", "Lark"][id], years[id], rights: if id < 2 { 2 } else { 0 }),
      id,
      note,
    }
  })

  tab = open_round(cards[..2], cards[2..])
  tab.press("2")
  expect row(tab) == ["Oak", "Wren", "Elm"] and hand(tab) == ["Lark"]
  var drawn = [tab.screen()].list()
  for name in ["title", "data-tip", "aria-label", "aria-description", "style"] {
    for year in years { drawn.push("{tab.count(css("[{name}*='{year}']"))}") }
    drawn.push("{tab.count(css("[{name}*='{note}']"))}")
  }

  tab.close()
  drawn
}

test "until it's checked, a row reads the same whatever its cards' dates and notes are" {
  drawn = drawn_with([1501, 1602, 1553, 1704], "Painted early")
  expect drawn[1..].all(mentions => mentions == "0")
  expect drawn == drawn_with([1211, 1912, 1993, 1004], "Painted late")
}

// Deals from a deck whose cards have these runs of right answers.
fn deal_with_runs(runs: [Size]) -> BrowserTab {
  cards = List.filled_by(runs.size, i => dated("Work {i}", 1500 + i, rights: runs[i]))
  tab = open_invented_deck(SavedDeck { cards, rounds: 9 })
  tab.click("Try an invented art history")
  tab
}

fn denies_anchors(tab: BrowserTab) -> Bool { tab.has_text(css("hgroup"), "You have no anchors") }

test "she isn't told that she has no anchors when her only one is being asked" {
  tab = deal_with_runs([1, 2, 1, 1, 1])
  expect row(tab).is_empty() and not denies_anchors(tab)
}

test "in any small deck, she's told that she has no anchors exactly when that's so" {
  (size, anchors) = (each(2..7), each(0..5))
  tab = deal_with_runs(List.filled_by(size, i => if i < anchors { 2 } else { 1 }))
  expect denies_anchors(tab) == (anchors == 0)
}

test "any card in the hand can be dragged to the row" {
  tab = start()
  lift(tab, "Lark")
  carry_to_gap(tab, 2)
  tab.pointer_up()
  wait(500ms)
  expect row(tab) == ["Oak", "Lark", "Elm", "Ash"] and hand(tab) == ["Wren"]
}

test "a drag that's canceled changes nothing, and an anchor can't be dragged" {
  tab = start()
  lift(tab, "Lark")
  carry_to_gap(tab, 2)
  tab.press("escape")
  tab.pointer_up()
  wait(500ms)
  lift(tab, "Ash")
  carry_to_gap(tab, 1)
  expect tab.count(css(".sortable-gap")) == 0
  tab.pointer_up()
  expect row(tab) == ["Oak", "Elm", "Ash"] and hand(tab) == ["Wren", "Lark"]
}

test "on a phone, a finger can carry the next card to the row" {
  start().close()
  phone = open_blank_tab()
  phone.add_touch_screen()
  phone.resize(390, 800)
  phone.visit("/")
  (gap, wall) = (phone.bounding_box(css(".gap", text: "3")), phone.bounding_box(css(".wall")))
  phone.finger_down(css(".title", text: "Wren"), 10, 5)
  wait(800ms)
  for x in [140.0, 150.0] {
    phone.finger_move(css(".wall"), x, gap.y + gap.height / 2.0 - wall.y)
    wait(400ms)
  }

  phone.finger_up()
  wait(600ms)
  expect row(phone) == ["Oak", "Elm", "Wren", "Ash"]
}

test "a placed card can be moved by the keys" {
  tab = start()
  tab.press("4")
  tab.press_in("Move Wren", "space")
  tab.press("left")
  tab.press("space")
  expect row(tab) == ["Oak", "Elm", "Wren", "Ash"]
}

test "a half-played row survives a reload, and two tabs play the same one" {
  tab = start()
  other = open_tab("/")
  tab.click("Put Wren last")
  tab.reload()
  other.click("Put Lark before Oak")
  expect row(tab) == ["Lark", "Oak", "Elm", "Ash", "Wren"] and row(other) == row(tab)
}

// The tab acts before it has heard what another one saved.
fn race(tab: BrowserTab, other_tab_does: fn(edit Deck), step: Str) -> Deck {
  var theirs = saved(tab, shelf: :invented)
  other_tab_does(edit theirs)
  tab.store(:local, slot(:invented), json.encode(theirs), is_heard: false)
  tab.click(step)
  expect saved(tab, shelf: :invented) == theirs
  theirs
}

test "a row that two tabs check at once is counted once" {
  tab = start()
  tab.press("3")
  tab.press("1")
  deck = race(tab, (edit theirs) => theirs.check(), "Check the row")
  expect deck.rounds == 1 and deck.level == 4 and tab.is_visible("A clean row")
}

test "a row isn't checked once another tab has removed one of its cards" {
  tab = start()
  tab.press("3")
  tab.press("1")
  deck = race(tab, (edit theirs) => theirs.remove(1650), "Check the row")
  expect deck.rounds == 0 and row(tab).is_empty()
}

test "a placed card can be dragged back to the hand" {
  tab = start()
  tab.press("1")
  wait(500ms)
  lift(tab, "Wren")
  for x in [900.0, 920.0] {
    tab.point_at(css(".hand-cards"), x, 80)
    wait(300ms)
  }

  tab.pointer_up()
  wait(500ms)
  expect row(tab) == ["Oak", "Elm", "Ash"] and hand(tab) == ["Lark", "Wren"]
}

// Whether all of this is in the window, and neither the header nor the nav covers any of it.
fn is_clear_of_the_bars(tab: BrowserTab, target: Str, height: Int) -> Bool {
  box = tab.bounding_box(target)
  bars = [".shell > header", "nav"].map(bar => tab.bounding_box(css(bar)))
  box.y >= 0.0
    and box.y + box.height <= F64(height)
    and bars.all(bar => box.y + box.height <= bar.y or bar.y + bar.height <= box.y)
}

fn start_rebuild(width: Int, height: Int) -> BrowserTab {
  tab = open_tab("/")
  tab.resize(width, height)
  for step in [
    "See a trainee who has shifted a school",
    "Rebuild Harbor School",
    "Hide the dates",
  ] {
    tab.click(step)
  }

  tab
}

test "with no scrolling, the nav hides neither the next card nor the button that checks the row" {
  set_time_limit(120s)

  (width, height) =
    each((639, 700), (640, 700), (720, 700), (768, 700), (769, 700), (667, 375), (390, 800))
  tab = start_rebuild(width, height)
  for placed in 0..6 {
    wait(500ms)
    expect (placed, is_clear_of_the_bars(tab, css(".next"), height)) == (placed, true)

    // A click by its label would scroll the gap into view first.
    tab.point_at(css(".gap", text: "1"), 100, 16)
    tab.pointer_down()
    tab.pointer_up()
    expect row(tab).size == 4 + placed
  }

  expect is_clear_of_the_bars(tab, "Check the row", height)
}

// A layout changes at some whole number of rems, so this tries each one and a pixel either side.
test "at any width, the next card and then the button that checks the row are clear of the bars" {
  set_time_limit(120s)

  tab = start_rebuild(1280, 700)
  is_placed = each(false, true)
  if is_placed {
    for _ in 0..6 { tab.press("1") }
  }

  target = if is_placed { css(".prompt button") } else { css(".next") }
  for width in List.filled_by(45, i => 16 * (20 + i)).flat_map(it => [it - 1, it, it + 1].list()) {
    // A stacked row runs on past the window's foot. In a wide one, the hand lies below the row.
    height = if width < 960 { 480 } else { 800 }
    tab.resize(width, height)
    expect (width, is_clear_of_the_bars(tab, target, height)) == (width, true)
  }
}
