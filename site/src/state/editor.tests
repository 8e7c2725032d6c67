import test_tabs { BrowserTab, css }
import ../steps { choose, click_at, crossed, open_with }

with test_tabs

fn half_drawn() -> BrowserTab {
  tab = open_with(crossed())
  tab.click("Outline")
  click_at(tab, [(600, 100), (800, 100), (800, 200)])
  tab
}

test "looking at another object's figures doesn't cost a half-drawn outline" {
  tab = half_drawn()
  choose(tab, "Bottle 2")
  tab.click("Outline")
  expect tab.count(css(".corner")) == 3
}

test "the browser asks before a half-drawn outline is left" {
  tab = half_drawn()
  tab.reload()
  expect tab.browser_messages() == ["Leave site?"]
}
