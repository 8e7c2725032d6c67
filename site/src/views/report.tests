import test_tabs { css, open_tab }
import ../scenes/example
import ../steps { choose, open_with }

with test_tabs

test "the marks follow the labels, and the next scene's answer stays hidden" {
  tab = open_tab("/")
  tab.click("Check my work")
  expect tab.texts(css(".score span, .totals p"))
    == ["42", "3 of 7 objects found", "100.0% average fit"]
  expect tab.count(css(".truth")) == 7 and tab.count(css(".missed")) == 4

  choose(tab, "Baguette 2")
  tab.click("In front of Bottle 1")
  tab.click("Banana")
  expect tab.texts(css(".score span, .report li"))
    == ["35", "Banana 2 should have the class Baguette.", "Banana 2 really lies behind Bottle 1."]

  tab.click("Next scene")
  expect tab.count(css(".truth")) == 0 and tab.is_visible("Check my work")
}

test "perfect labels get full marks" {
  tab = open_with(example.first_scene().answer())
  tab.click("Check my work")
  expect tab.texts(css(".score span")) == ["100"]
  expect tab.is_visible("Everything is found, named and in the right order.")
}
