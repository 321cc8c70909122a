// Appraisals and what comes of her years, followed through the page.
import test_tabs { css }
import ./rules/examples { guessed }
import ./scenes { dated, open_round, play }

with test_tabs

test "a card that only its year bars says so after a row, on the Timeline and in the list" {
  hand = [guessed(dated("Watch", 1642, rights: 1), 1700), guessed(dated("Lark", 1450), 1700)]
  tab = open_round([], hand, others: [guessed(dated("Oak", 1500, rights: 2), 1400)])
  expect tab.has_text(css("hgroup p"), "wrong years bar the cards that you know")
  play(tab, "11")
  expect tab.texts(css(".remarks p")) == ["Barred only by its year: Watch"]

  tab.click("Timeline")
  expect tab.is_visible("0 of 3 cards anchored, after 1 row.")
  expect tab.count(css("[aria-label='Watch, 1642: Barred only by its year']")) == 1
  tab.click("Cards")
  expect tab.texts(css(".standing"))
    == ["Right once", "Barred only by its year", "Barred only by its year"]
}
