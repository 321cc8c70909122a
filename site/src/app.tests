import test_tabs { css, open_tab }

with test_tabs

test "the invented history starts by showing four cards with their dates, even after a reload" {
  tab = open_tab("/")
  tab.click("Try an invented art history")
  expect tab.is_visible("Meet 4 new cards") and tab.count(css(".date")) == 4
  titles = tab.texts(css(".title"))
  tab.reload()
  expect tab.texts(css(".title")) == titles
}
