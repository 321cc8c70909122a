// What her years say about a school, followed through the page.
import test_tabs { css }
import ./paintings { open_shifted }
import ./scenes { card_named, dated, drill, finish, open_own_deck, play, progress }
import ./sheets {
  asked, baroque_early, claimed, collection, finish_sheet, misdated, open_appraisal,
  two_thousand_late,
}

with test_tabs

test "a misdated school is relearned beside her anchors, and right years end its notice" {
  tab = open_appraisal()
  finish_sheet(tab, years: baroque_early)
  tab.click(each("Drill", "Timeline"))
  expect misdated(tab) == [
    "Baroque: misdated too early",
    "3 of the 3 cards you've appraised were too early, typically by 70 years.",
  ]

  tab.click("Relearn Baroque")
  tab.reload()
  expect tab.texts(css(".hang .date")) == ["1495–1498", "1600", "1642", "1656", "1767"]
  expect tab.texts(css(".pinned .title")) == ["Supper", "Swing"]
  expect tab.texts(css(".ties p")) == [
    "Matthew comes 102 years after Supper.",
    "Watch comes 125 years before Swing.",
    "Meninas comes 111 years before Swing.",
  ]

  tab.click("Hide the dates")
  expect asked(tab).size == 3 and baroque_early.all(((title, year)) => claimed(tab, title) == year)
  finish_sheet(tab)
  expect misdated(tab).is_empty() and progress(tab)[0] == "5 of 8 anchored"
}

test "wrong years that go both ways make no notice" {
  tab = open_appraisal()
  finish_sheet(tab, years: baroque_early[..2] + [("Meninas", "1736")])
  expect tab.texts(css("h1")) == ["2 of 5 years right"] and misdated(tab).is_empty()
}

test "with every year a century late, one notice lists the schools, and she can still play" {
  tab = open_own_deck(List.filled_by(9, i => {
    dated("Work {i}", 1500 + 30 * i, school: ["Fog", "Tin", "Wax"][i / 3], rights: 2)
  }))

  for _ in 0..2 {
    tab.click("Appraise dates")
    for title in asked(tab) {
      tab.type("Your year for {title}", "{card_named(tab, title).span.from + 100}")
    }

    tab.click("Check the sheet")
  }

  notice = ["3 schools misdated too late"] + ["Fog", "Tin", "Wax"].map(school => {
    "{school}: 3 of the 3 cards you've appraised were too late, typically by 100 years."
  })

  expect misdated(tab) == notice and progress(tab)[0] == "0 of 9 anchored"
  tab.click("Next row")
  expect tab.count(css(".pinned")) == 0
  play(tab, "1111")
  expect misdated(tab) == notice

  tab.click("Relearn Tin")
  expect tab.texts(css(".ties p"))
    == ["Work 3 is dated 1590.", "Work 4 is dated 1620.", "Work 5 is dated 1650."]
  tab.click("Hide the dates")
  finish_sheet(tab)
  expect tab.texts(css(".misdated h2")) == ["Fog: misdated too late", "Wax: misdated too late"]
}

const mannerism_late: List<(Str, Str)> = [
  ("Deposition", "1660"), ("Neck", "1670"), ("Venus", "1680"),
]

test "appraising both readings can point to one, whose Rebuild is then the main button" {
  (years, pointer, main_button) = each(
    (baroque_early, "Baroque", "Rebuild Baroque"),
    (mannerism_late, "Mannerism", "Rebuild Mannerism"),
    (baroque_early + mannerism_late, "neither school", "Rebuild Mannerism"),
    (List<(Str, Str)>(), "neither school", "Rebuild Mannerism"),
  )

  tab = open_shifted(collection)
  figures = tab.texts(css(".shift :is(h2, p, small)"))
  expect figures[1]
    == "3 of the 3 cards you've tried went that way, typically by 121 years or more."
  expect tab.count(css(".shift strong")) == 0
  tab.click("Timeline")
  tab.click("Appraise both schools")
  expect asked(tab).sorted() == ["Deposition", "Matthew", "Meninas", "Neck", "Venus", "Watch"]

  finish_sheet(tab, years: years)
  expect tab.texts(css(".shift strong")) == ["Your years point to {pointer}."]
  expect tab.texts(css(".shift button:not(.second)")) == [main_button]
  expect tab.texts(css(".shift :is(h2, p, small)")) == figures

  drill(tab, "Supper Deposition Neck Venus Swing")
  expect tab.texts(css(".remarks p")).count(text => text.contains("its miss stands")) == 3
}

test "either reading can be rebuilt while Baroque is barred, and neither pins it" {
  tab = open_shifted(collection)
  tab.click("Appraise both schools")
  finish_sheet(tab, years: baroque_early)
  tab.click(each("Rebuild Baroque", "Rebuild Mannerism"))
  expect tab.texts(css(".pinned .title")) == ["Supper", "Swing"]
  tab.click("Hide the dates")
  finish(tab, "Supper Deposition Neck Venus Matthew Watch Meninas Swing")
  expect tab.count(css(".shift")) == 0 and misdated(tab)[0] == "Baroque: misdated too early"
}

test "two thousand wrong years can be drawn, listed and relearned, on a phone" {
  set_time_limit(120s)

  tab = open_own_deck(two_thousand_late(100))
  tab.resize(360, 640)
  tab.click("Timeline")
  expect tab.texts(css(".misdated h2")) == ["80 schools misdated too late"]
  expect tab.count(css(".wrong li")) == 2000 and tab.count(css(".wrong-years .year")) == 2000
  expect not tab.overflows_horizontally(css("html"))

  tab.click("Relearn School 7")
  expect tab.count(css(".ties li")) == 6 and not tab.overflows_horizontally(css("html"))
  tab.click("Hide the dates")
  finish_sheet(tab)
  expect misdated(tab)
    .has("School 7: 19 of the 25 cards you've appraised were too late, typically by 100 years.")
}
