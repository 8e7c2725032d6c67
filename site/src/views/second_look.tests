import test_tabs { css }
import ../rules/labels { Labels, Object }
import ../rules/sketches { rectangle }
import ../steps {
  choose, crossed, crossed_rows, drag, open_with, outline_of, piece_twice, questions, rows, stage,
}

with test_tabs

const all_clear = "No likely duplicates, guessed orders or unnamed objects."

fn bottle_twice() -> Labels {
  var labels = crossed()
  _ = labels.add(Object { outline: rectangle(200, 100, 300, 340), product: :jar })
  labels
}

test "a likely duplicate is flagged, and can be deleted from there" {
  tab = open_with(bottle_twice())
  expect questions(tab) == ["Bottle 2 and Jar 3 are 80.0% alike. Is it one object, outlined twice?"]
  expect tab.is_visible("1 to settle")
  tab.click("Delete Jar 3")
  expect rows(tab) == crossed_rows and tab.is_visible(all_clear)
}

const piece_flag = "100.0% of Baguette 3 lies inside Baguette 1. Is it one object, outlined twice?"

test "a piece that's outlined again is flagged, and its order isn't asked for" {
  tab = open_with(piece_twice())
  expect questions(tab) == [piece_flag]
  expect tab.texts(css(".second-look button"))
    == ["Delete Baguette 1", "Delete Baguette 3", "Keep both", "Merge"]
  tab.click("Delete Baguette 3")
  expect rows(tab) == crossed_rows and tab.is_visible(all_clear)
}

test "naming a piece raises or drops its flag, but never takes back Keep both" {
  set_time_limit(120s)
  tab = open_with(piece_twice())
  choose(tab, "Baguette 3")
  tab.click("Banana")
  expect questions(tab) == ["Does Banana 3 lie behind Baguette 1?"]
  tab.click("Baguette")
  expect questions(tab) == [piece_flag]

  for button in ["Keep both", "Banana", "Baguette"] { tab.click(button) }
  expect questions(tab) == ["Does Baguette 3 lie behind Baguette 1?"]
  tab.press_in(stage(), "left")
  expect outline_of(tab, 3) == "M299 200L499 200L499 300L299 300Z"
  expect questions(tab) == [piece_flag]
}

test "keeping both lasts until one of them is changed" {
  tab = open_with(bottle_twice())
  tab.click("Keep both")
  tab.reload()
  expect questions(tab) == ["Does Jar 3 lie behind Bottle 2?"]
  expect rows(tab)[2] == "Jar 3 100.0% 0 100 × 240 at 200, 100 none"
  choose(tab, "Jar 3")
  drag(tab, [(250, 150), (250, 180)])
  expect tab.is_visible("Keep both")
}

test "an overlap with no order is marked and asked about" {
  var labels = crossed()
  labels.forget_order(1, 2)
  tab = open_with(labels)
  expect questions(tab) == ["Does Baguette 1 lie behind Bottle 2?"]
  expect tab.attribute(css(".guess"), "d") == "M200 200L300 200L300 300L200 300Z"
  tab.click("No, in front")
  expect rows(tab)[1].starts_with("Bottle 2 Baguette 1 33.3%")
  tab.click("Undo")
  tab.click("Yes, behind")
  expect rows(tab) == crossed_rows and tab.count(css(".guess")) == 0
}

test "a double click answers just one question" {
  var labels = crossed()
  for left in [120, 400] {
    _ = labels.add(Object { outline: rectangle(left, 250, left + 50, 350), product: :can })
  }

  tab = open_with(labels)
  expect tab.is_visible("2 to settle")
  tab.double_click(css(".second-look li:first-child button", text: "Yes, behind"))
  expect tab.is_visible("1 to settle")
}

test "an unnamed object is flagged until it has a class" {
  var labels = Labels()
  _ = labels.add(Object { outline: rectangle(0, 0, 50, 50) })
  tab = open_with(labels)
  tab.click("Name it")
  tab.click("Apple")
  expect tab.is_visible(all_clear)
}
