import test_tabs { css, open_tab }
import ../steps { drag, stage }

test "the picture zooms, pans as far as its edge, and zooms back out" with test_tabs {
  tab = open_tab("/")
  tab.click("Zoom in")
  expect tab.attribute(stage(), "viewBox") == "240 150 480 300"
  drag(tab, [(250, 160), (700, 400)])
  expect tab.attribute(stage(), "viewBox") == "0 0 480 300"
  tab.click("Zoom out")
  expect tab.attribute(stage(), "viewBox") == "0 0 960 600"
}

test "the keyboard can take the ring to the edge of a zoomed picture, and see it there"
    with test_tabs {
  set_time_limit(120s)
  tab = open_tab("/")
  tab.press_in("Zoom in", "enter")
  for key in "o {"shift+left ".repeat(48)}".words() { tab.press(key) }
  expect tab.attribute(css(".ring"), "cx") == "0"
  expect tab.attribute(stage(), "viewBox") == "0 150 480 300"
}
