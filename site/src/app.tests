import test_tabs { css, open_tab }
import ./rules/classes { Classes }
import ./rules/labels { Labels }
import ./scenes/stocking
import ./steps { choose, drag, crossed, crossed_rows, open_with, outline_of, rows }

with test_tabs

test "a first visit has three of seven things labelled" {
  tab = open_tab("/")
  expect tab.count(css("#stage .item")) == 7
  expect tab.texts(css(".counts > *")) == ["3 objects", "Bottle × 1", "Box × 1", "Baguette × 1"]
}

test "an object that's cut in two is drawn as two pieces, and counted once" {
  tab = open_with(crossed())
  expect rows(tab) == crossed_rows
  expect tab.texts(css(".counts > *")) == ["2 objects", "Bottle × 1", "Baguette × 1"]
  expect tab.texts(css(".tag")) == ["Bottle 2", "Baguette 1", "1"]
  expect outline_of(tab, 1) == "M100 200L500 200L500 300L100 300Z"
  expect tab.attribute(css(".object[data-id='1'] .visible"), "d")
    == "M300 200L500 200L500 300L300 300ZM100 200L200 200L200 300L100 300Z"
}

test "a scene with no labels says so" {
  expect open_with(Labels()).is_visible("Nothing is outlined in this scene yet.")
}

test "the page fits a phone" {
  tab = open_with(crossed())
  tab.resize(360, 740)
  choose(tab, "Baguette 1")
  expect not tab.overflows_horizontally(css("html"))
  tab.click("Outline")
  expect not tab.overflows_horizontally(css("html"))
  tab.click("Export")
  expect not tab.overflows_horizontally(css("dialog"))
}

test "an object can be dragged across a jumbled scene that's fully labelled" {
  set_time_limit(120s)
  answer = stocking.stock(30).answer()
  tab = open_with(answer, scene: 30)
  before = rows(tab)
  expect before.size == answer.objects.size and before.size > 20

  box = answer.objects[1].outline.extent()
  (x, y) = ((box.left + box.right) / 2, box.bottom - 18)
  choose(tab, answer.name(1, Classes()))
  drag(tab, List.filled_by(21, step => (x - 10 * step, y)))
  expect rows(tab)[0].ends_with("at {box.left - 200}, {box.top}")
  tab.click("Undo")
  expect rows(tab) == before
}

test "work goes on while the browser's storage is full, and the browser asks before it's left" {
  tab = open_with(crossed())
  tab.set_storage_full(true)
  choose(tab, "Bottle 2")
  tab.click("Copy")
  tab.click("Jar")
  expect rows(tab)[2].starts_with("Jar 3")
  expect tab.is_visible("Your changes couldn't be saved on this device.")
  tab.reload()
  expect tab.browser_messages() == ["Leave site?"]
}

test "clicking about at random breaks nothing" {
  set_time_limit(3m)
  tab = open_with(crossed())
  choose(tab, "Bottle 2")
  tab.run_random_steps(60)
}
