import test_tabs { css }
import ../steps { choose, click_at, crossed, drag, open_with, selected }

test "every object gets a cell inside the picture, and a large one shrinks to fit" {
  count = each(1..=40)
  last = cell_for(count - 1, count)
  expect last.left + last.width < 960.001 and last.top + last.height < 600.001
  cell = Cell { left: 100.0, top: 0.0, width: 224.0, height: 258.0 }
  expect cell.fit(Bounds { left: 0, top: 0, right: 400, bottom: 100 }, 1.0) == (112.0, 87.0, 0.5)
}

expect caption("Baguette 24", 96.0) == "Baguette 24"
expect caption("Frozen peas, family size 24", 96.0) == "Frozen … 24"

test "objects are pulled apart from front to back, and can be selected there" with test_tabs {
  tab = open_with(crossed())
  tab.set_reduced_motion(true)
  tab.click("Pulled apart")
  expect tab.texts(css(".caption text"))
    == ["Bottle 2", "0.0% hidden", "Baguette 1", "25.0% hidden"]
  tab.click(css(".exhibit:nth-of-type(2) .caption text:first-child"))
  expect selected(tab) == ["Baguette 1"]
}

test "outlining goes back to the picture, and a look elsewhere keeps its corners" with test_tabs {
  tab = open_with(crossed())
  tab.click("Pulled apart")
  tab.click("Outline")
  click_at(tab, [(600, 100), (700, 100)])
  tab.click("Pulled apart")
  tab.click("Picture")
  expect tab.count(css(".corner")) == 2
}

test "the view of visible parts has the selected object's two boxes" with test_tabs {
  tab = open_with(crossed())
  tab.click("Visible parts")
  choose(tab, "Baguette 1")
  drag(tab, [(400, 250), (550, 250)])
  expect tab.attribute(css(".whole-box"), "d") == "M250 200H650V300H250Z"
  expect tab.attribute(css(".visible-box"), "d") == "M300 200H650V300H300Z"
}

test "pressing Outline again goes back to the picture too" with test_tabs {
  tab = open_with(crossed())
  for button in ["Outline", "Pulled apart", "Outline"] { tab.click(button) }
  expect tab.attribute("Picture", "aria-pressed") == "true"
}
