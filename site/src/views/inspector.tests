import test_tabs { css }
import ../steps { choose, crossed, crossed_rows, open_with, outline_of, rows, selected }

with test_tabs

test "the inspector has the selected object's figures, and hatches its hidden part" {
  tab = open_with(crossed())
  choose(tab, "Baguette 1")
  expect tab.texts(css(".figures dl div"))
    == ["Hidden 25.0%", "Pieces 2", "Visible 30,000 px", "Whole 40,000 px"]
  expect tab.attribute(css(".figures .covered"), "d") == "M200 200L300 200L300 300L200 300Z"
}

test "a new class renames the object wherever it's mentioned" {
  tab = open_with(crossed())
  choose(tab, "Bottle 2")
  tab.click("Baguette")
  expect rows(tab) == crossed_rows.map(row => row.replace("Bottle", "Baguette"))
  expect tab.texts(css(".counts .badge")) == ["Baguette × 2"]
}

test "deleting what's in front makes an object whole, and Undo brings back the order too" {
  tab = open_with(crossed())
  choose(tab, "Bottle 2")
  tab.click("Delete")
  expect rows(tab) == ["Baguette 1 0.0% 1 400 × 100 at 100, 200 400 × 100 at 100, 200"]
  expect tab.is_visible("Outline an object")
  tab.click("Undo")
  expect rows(tab) == crossed_rows
}

test "a copy has the same shape and class, a little to one side" {
  tab = open_with(crossed())
  choose(tab, "Bottle 2")
  tab.click("Copy")
  expect selected(tab) == ["Bottle 3"] and outline_of(tab, 3) == "M224 88L324 88L324 388L224 388Z"
}
