import test_tabs { css, open_tab }
import ./rules/labels { Labels }
import ./steps { crossed, crossed_rows, open_with, outline_of, rows }

with test_tabs

test "a first visit has three of seven things labelled" {
  tab = open_tab("/")
  expect tab.count(css("#stage .item")) == 7
  expect tab.texts(css(".counts > *")) == ["3 objects", "Bottle × 1", "Box × 1", "Baguette × 1"]
}

test "an object that's cut in two is drawn as two pieces, and counted once" {
  tab = open_with(crossed())
  expect rows(tab) == crossed_rows
  expect tab.texts(css(".counts > *")) == ["2 objects", "Bottle × 1", "Baguette × 1"]
  expect tab.texts(css(".tag")) == ["Bottle 2", "Baguette 1", "1"]
  expect outline_of(tab, 1) == "M100 200L500 200L500 300L100 300Z"
  expect tab.attribute(css(".object[data-id='1'] .visible"), "d")
    == "M300 200L500 200L500 300L300 300ZM100 200L200 200L200 300L100 300Z"
}

test "a scene with no labels says so" {
  expect open_with(Labels()).is_visible("Nothing is outlined in this scene yet.")
}
