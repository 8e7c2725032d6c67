import test_tabs { css, open_tab }
import ../steps { crossed, crossed_rows, open_with, rows }

with test_tabs

test "each scene has its own labels" {
  tab = open_with(crossed())
  expect tab.is_disabled("Previous scene")
  tab.click("Next scene")
  expect tab.is_visible("Scene 2 · Tidy") and rows(tab).is_empty()
  tab.click(css("#scenes"))
  expect tab.texts(css(".thumbnail > span"))[..2] == ["Scene 1 2 outlined", "Scene 2"]
  tab.click(css(".thumbnail", showing: "outlined"))
  expect rows(tab) == crossed_rows
}

test "the page comes back to the scene that was open" {
  set_time_limit(120s)
  tab = open_tab("/")
  tab.click(css("#scenes"))
  tab.click("Jumbled")
  tab.click("Scene 36")
  tab.reload()
  expect tab.is_visible("Scene 36 · Jumbled") and tab.is_disabled("Next scene")
}
