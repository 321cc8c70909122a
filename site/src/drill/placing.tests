import test_tabs { BrowserTab, css, open_tab, wait }
import ../scenes { dated, hand, open_round, posts, row }

with test_tabs

fn start() -> BrowserTab {
  open_round(posts(), [dated("Wren", 1650), dated("Lark", 1450)])
}

fn lift(tab: BrowserTab, title: Str) {
  tab.point_at(css(".title", text: title), 10, 5)
  tab.pointer_down()
}

// The cards slide as the pointer comes near, so this aims at where a gap was to begin with.
fn carry_to_gap(tab: BrowserTab, number: Int) {
  gap = tab.bounding_box(css(".gap", text: "{number}"))
  wall = tab.bounding_box(css(".wall"))
  for y in [150.0, 120.0] {
    tab.point_at(css(".wall"), gap.x + gap.width / 2.0 - wall.x, y)
    wait(300ms)
  }
}

test "a gap's button or its digit places the next card, and no date is shown" {
  tab = start()
  tab.click("Put Wren before Ash")
  expect not tab.is_visible("Check the row")
  tab.press("9")
  tab.press("1")
  expect row(tab) == ["Lark", "Oak", "Elm", "Wren", "Ash"] and hand(tab).is_empty()
  expect tab.is_focused("Check the row")
  for year in ["1450", "1500", "1600", "1650", "1700"] { expect not tab.screen().contains(year) }
}

test "any card in the hand can be dragged to the row" {
  tab = start()
  lift(tab, "Lark")
  carry_to_gap(tab, 2)
  tab.pointer_up()
  wait(500ms)
  expect row(tab) == ["Oak", "Lark", "Elm", "Ash"] and hand(tab) == ["Wren"]
}

test "a drag that's canceled changes nothing, and an anchor can't be dragged" {
  tab = start()
  lift(tab, "Lark")
  carry_to_gap(tab, 2)
  tab.press("escape")
  tab.pointer_up()
  wait(500ms)
  lift(tab, "Ash")
  carry_to_gap(tab, 1)
  expect tab.count(css(".sortable-gap")) == 0
  tab.pointer_up()
  expect row(tab) == ["Oak", "Elm", "Ash"] and hand(tab) == ["Wren", "Lark"]
}

test "a placed card can be moved by the keys" {
  tab = start()
  tab.press("4")
  tab.press_in("Move Wren", "space")
  tab.press("left")
  tab.press("space")
  expect row(tab) == ["Oak", "Elm", "Wren", "Ash"]
}

test "a half-played row survives a reload, and two tabs play the same one" {
  tab = start()
  other = open_tab("/")
  tab.click("Put Wren last")
  tab.reload()
  other.click("Put Lark before Oak")
  expect row(tab) == ["Lark", "Oak", "Elm", "Ash", "Wren"] and row(other) == row(tab)
}

test "a placed card can be dragged back to the hand" {
  tab = start()
  tab.press("1")
  wait(500ms)
  lift(tab, "Wren")
  for x in [900.0, 920.0] {
    tab.point_at(css(".hand-cards"), x, 80)
    wait(300ms)
  }

  tab.pointer_up()
  wait(500ms)
  expect row(tab) == ["Oak", "Elm", "Ash"] and hand(tab) == ["Lark", "Wren"]
}
