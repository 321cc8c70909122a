import test_tabs { BrowserTab, css }
import ../scenes { dated, open_round, play, posts }

with test_tabs

fn remarks(tab: BrowserTab) -> List<Text> { tab.texts(css(".remarks p")) }

test "a clean row shows its dates, and names the card that has become an anchor" {
  tab = open_round(posts(), [dated("Wren", 1650, to: 1660, rights: 1), dated("Lark", 1450)])
  play(tab, "31")
  expect tab.texts(css("h1")) == ["A clean row"]
  expect tab.texts(css(".date")) == ["1450", "1500", "1600", "1650–1660", "1700"]
  expect remarks(tab) == ["1 new anchor: Wren"]
  expect tab.is_focused("Next row")
}

test "a card that has passed two anchors is one mistake, and can be seen put right" {
  tab = open_round(posts(), [dated("Wren", 1650), dated("Lark", 1750)])
  play(tab, "15")
  expect tab.texts(css("h1")) == ["1 mistake"]
  expect tab.texts(css(".moves .title")) == ["Wren"]
  expect remarks(tab)
    == ["Wren comes after “Oak” (1500), so you had it at least 150 years too early."]

  // Wren is first of five, and its year is 159 of the 268 years from 1491 to 1759.
  expect tab.attribute(css("path[data-tone=early]"), "d") == "M10.0 0C10.0 55 59.3 45 59.3 100"

  tab.click("Put right")
  expect tab.texts(css(".title")) == ["Oak", "Elm", "Wren", "Ash", "Lark"]
  expect tab.attribute(css("path[data-tone=early]"), "d") == "M50.0 0C50.0 55 59.3 45 59.3 100"
}

test "overlapping cards are accepted in either order" {
  for digits in ["2", "3"] {
    tab = open_round(posts(), [dated("Wren", 1600, to: 1640)])
    play(tab, digits)
    expect tab.texts(css("h1")) == ["A clean row"]
    expect remarks(tab).has("“Wren” and “Elm” overlap, so either order is right.")
      == (digits == "2")
    tab.close()
  }
}

test "an anchor that has to move loses its pin, and isn't pinned in the next row" {
  tab = open_round(posts(), [dated("Wren", 1550), dated("Lark", 1560)])
  play(tab, "34")
  expect tab.texts(css("h1")) == ["1 mistake"]
  expect tab.texts(css(".verdict")).filter(text => text != "")
    == ["In doubt", "Too late", "Too late"]
  tab.click("Next row")
  expect tab.texts(css(".pinned .title")) == ["Oak", "Ash"]
}

test "a card that's too late comes before what it passed, and a period's bar covers its years" {
  tab = open_round(posts(), [dated("Wren", 1550, to: 1575)])
  play(tab, "4")
  expect remarks(tab)
    == ["Wren comes before “Ash” (1700), so you had it at least 125 years too late."]

  // The axis has the 214 years from 1493 to 1707, and a bar overhangs by 5 pixels at each end.
  (axis, bar) = (tab.bounding_box(css(".axis")), tab.bounding_box(css(".bars [data-tone=late]")))
  label = tab.bounding_box(css(".axis span", text: "1600"))
  edges = [bar.x + 5.0, bar.x + bar.width - 5.0, label.x + label.width / 2.0]
  expect edges.map(x => (1493.0 + 214.0 * (x - axis.x) / axis.width).round())
    == [1550.0, 1575.0, 1600.0]
}
