// The examples in README.md, step by step.
import test_tabs { css, open_tab }
import ./scenes { finish, hand, notice }

with test_tabs

const list = """
  The Last Supper; 1498; High Renaissance
  The Calling of Saint Matthew; 1600; Baroque
  The Night Watch; 1642; Baroque
  The Swing; 1767; Rococo
  """

test "the example of a drill runs as shown" {
  tab = open_tab("/")
  tab.click("Enter my own dates")
  tab.click("Paste a list")
  tab.paste("List", list)
  for step in ["Add 4 cards", "Drill", "Deal a row of my cards"] { tab.click(step) }
  finish(tab, "The Night Watch, The Last Supper, The Calling of Saint Matthew, The Swing")
  expect tab.texts(css("h1, .remarks p")) == [
    "1 mistake",
    "The Night Watch comes after “The Last Supper” (1498), so you had it at least 144 years too early.",
  ]

  tab.click("Next row")
  finish(tab, list)
  expect tab.texts(css("h1, .remarks strong")) == ["A clean row", "3 new anchors:"]
}

test "the example of a rebuild runs as shown" {
  tab = open_tab("/")
  tab.type("Deck", "A sample trainee")
  tab.click("Timeline")
  expect notice(tab)[..2] == [
    "Harbor School: a whole school remembered too early",
    "6 of the 6 cards you've tried went that way, typically by 61 years or more.",
  ]

  tab.click("Rebuild Harbor School")
  expect tab.texts(css(".ties p")).has("The New Quay comes 25 years after The Moth Catchers.")
  order = tab.texts(css(".hang .title")).join(", ")
  tab.click("Hide the dates")
  expect hand(tab).size == 6
  finish(tab, order)
  expect tab.texts(css("h1")) == ["A clean row"] and notice(tab).is_empty()
}
