import test_tabs { BrowserTab, css, open_tab }
import ../rules/labels { Labels, Object }
import ../rules/sketches { rectangle }
import ../scenes/example
import ../steps { choose, open_with, questions }

with test_tabs

test "the marks follow the labels, and the next scene's answer stays hidden" {
  tab = open_tab("/")
  tab.click("Check my work")
  expect tab.texts(css(".score span, .totals p"))
    == ["42", "3 of 7 objects found", "100.0% average fit"]
  expect tab.count(css(".truth")) == 7 and tab.count(css(".missed")) == 4

  choose(tab, "Baguette 2")
  tab.click("In front of Bottle 1")
  tab.click("Banana")
  expect tab.texts(css(".score span, .report li"))
    == ["35", "Banana 2 should have the class Baguette.", "Banana 2 really lies behind Bottle 1."]

  tab.click("Next scene")
  expect tab.count(css(".truth")) == 0 and tab.is_visible("Check my work")
}

test "perfect labels get full marks" {
  tab = open_with(example.first_scene().answer())
  tab.click("Check my work")
  expect tab.texts(css(".score span")) == ["100"]
  expect tab.is_visible("Everything is found, named and in the right order.")
}

// In scene 7, a box really lies behind this can.
fn can() -> Object {
  Object { outline: rectangle(654, 345, 775, 530), product: :can }
}

fn box_from(left: Int) -> Object {
  Object { outline: rectangle(left, 135, 944, 500), product: :box }
}

fn check_scene_7(drawn: [Object]) -> BrowserTab {
  var labels = Labels()
  for object in drawn { _ = labels.add(object) }
  tab = open_with(labels, scene: 7)
  tab.click("Check my work")
  tab
}

fn score_and_orders(tab: BrowserTab) -> List<Text> {
  tab.texts(css(".score span")) + tab.texts(css(".report li")).filter(it => it.contains("behind"))
}

test "an order that was never asked for costs nothing, whichever object is drawn first" {
  tab = check_scene_7(each([can(), box_from(780)], [box_from(780), can()]))
  expect tab.is_visible("No likely duplicates, guessed orders or unnamed objects.")
  expect score_and_orders(tab) == ["27"]
}

test "an order that's asked for is charged until it's put right" {
  tab = check_scene_7([box_from(695), can()])
  charged: List<Text> = ["28", "Box 1 really lies behind Can 2."]
  expect questions(tab) == ["Does Can 2 lie behind Box 1?"]
  expect score_and_orders(tab) == charged
  tab.click("Yes, behind")
  expect score_and_orders(tab) == charged
  tab.click("Undo")
  tab.click("No, in front")
  expect score_and_orders(tab) == ["32"]
}
