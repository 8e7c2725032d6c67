import test_tabs { open_tab }
import ../steps { drag, stage }

test "the picture zooms, pans as far as its edge, and zooms back out" with test_tabs {
  tab = open_tab("/")
  tab.click("Zoom in")
  expect tab.attribute(stage(), "viewBox") == "240 150 480 300"
  drag(tab, [(250, 160), (700, 400)])
  expect tab.attribute(stage(), "viewBox") == "0 0 480 300"
  tab.click("Zoom out")
  expect tab.attribute(stage(), "viewBox") == "0 0 960 600"
}
