import test_tabs { BrowserTab, becomes_true, css, open_tab }
import ../rules/labels { Labels, Object }
import ../rules/product { Product }
import ../rules/sketches { rectangle }
import ../samples/samples
import ../steps {
  add_class, add_photos, choose, click_at, draw_rectangle, exported, exported_json, open_with,
  outline_of, piece_twice, questions, rows, selected,
}

with test_tabs

fn json_text(tab: BrowserTab) -> Text { exported(tab, "Labels (JSON)")[0].text() }

// Cans of 100 by 100, side by side.
fn cans_at(lefts: [Int]) -> Labels {
  var labels = Labels()
  for left in lefts {
    _ = labels.add(Object { outline: rectangle(left, 100, left + 100, 200), product: :can })
  }

  labels
}

// Baguette 1 is behind the bottle. Baguette 3 is behind the can, and in front of the box.
fn ordered_against_both() -> Labels {
  var labels = piece_twice()
  can = labels.add(Object { outline: rectangle(400, 250, 460, 350), product: :can })
  box = labels.add(Object { outline: rectangle(450, 150, 600, 240), product: :box })
  labels.put_behind(3, can)
  labels.put_behind(box, 3)
  labels
}

test "a merge keeps what was said of both outlines" {
  set_time_limit(120s)
  tab = open_with(ordered_against_both())
  tab.click("Merge")
  expect tab.is_visible("Merged Baguette 3 into Baguette 1.") and selected(tab) == ["Baguette 1"]
  expect rows(tab) == [
    "Baguette 1 Bottle 2, Can 4 32.5% 2 400 × 100 at 100, 200 400 × 100 at 100, 200",
    "Bottle 2 0.0% 1 100 × 300 at 200, 100 100 × 300 at 200, 100",
    "Can 4 0.0% 1 60 × 100 at 400, 250 60 × 100 at 400, 250",
    "Box 5 Baguette 1 14.8% 1 150 × 90 at 450, 150 150 × 90 at 450, 150",
  ]
  expect tab.is_visible("No likely duplicates, guessed orders or unnamed objects.")

  annotations = exported_json(tab).annotations
  expect annotations.map(it => (it.object, it.behind, it.hidden_percent))
    == [(1, [2, 4], 32.5), (2, [], 0.0), (4, [], 0.0), (5, [1], 14.8)]
  expect annotations[0].visible_pieces.map(piece => piece.area) == [17_000, 10_000]
}

test "a merge is one step for Undo and Redo, and is saved" {
  set_time_limit(180s)
  tab = open_with(ordered_against_both())
  (before, asked) = (json_text(tab), questions(tab))
  tab.click("Merge")
  after = json_text(tab)

  tab.click("Undo")
  expect json_text(tab) == before and tab.is_disabled("Undo")
  expect exported_json(tab).annotations.map(it => it.behind) == [[2], [], [4], [], [3]]
  expect questions(tab) == asked
  expect asked[0]
    == "100.0% of Baguette 3 lies inside Baguette 1. Is it one object, outlined twice?"

  tab.click("Redo")
  tab.reload()
  expect json_text(tab) == after and after != before
}

test "the larger stays, and takes the other's class if it has none, until Undo" {
  set_time_limit(120s)
  (product, was, becomes) = each((none, "Object 2", "Can 2"), (some(Product.jar), "Jar 2", "Jar 2"))
  var labels = cans_at([100])
  _ = labels.add(Object { outline: rectangle(100, 100, 210, 200), product })
  tab = open_with(labels)
  before = rows(tab)
  expect questions(tab)[0] == "Can 1 and {was} are 90.9% alike. Is it one object, outlined twice?"
  tab.click("Merge")
  expect tab.is_visible("Merged Can 1 into {was}.") and selected(tab) == [becomes]
  expect rows(tab).size == 1 and tab.texts(css(".figures dl div")).has("Whole 11,000 px")
  tab.click("Undo")
  expect rows(tab) == before
}

test "of two equal areas the lower number stays, and the other isn't used again" {
  set_time_limit(120s)
  var labels = cans_at([100, 110])
  box = labels.add(Object { outline: rectangle(150, 50, 300, 150), product: :box })
  for can in [1, 2] { labels.put_behind(can, box) }
  tab = open_with(labels)
  tab.click("Merge")
  expect exported_json(tab).annotations.map(it => (it.object, it.behind, it.hidden_percent))
    == [(1, [3], 25.0), (3, [], 0.0)]
  draw_rectangle(tab, 600, 300, 700, 400)
  expect selected(tab) == ["Object 4"]
}

test "Keep both lasts for the one that stays, and isn't passed on" {
  set_time_limit(120s)
  (place, left) = each(
    (2, "Does Can 3 lie behind Can 1?"),
    (3, "Can 1 and Can 3 are 81.8% alike. Is it one object, outlined twice?"),
  )
  tab = open_with(cans_at([100, 105, 110]))
  expect tab.count(css(".duplicate")) == 3
  tab.click(css(".duplicate:nth-child({place}) button", text: "Keep both"))
  tab.click(css(".duplicate:first-child button", text: "Merge"))
  expect tab.is_visible("Merged Can 2 into Can 1.") and questions(tab) == [left]
}

test "a merge works on a photo, with a class of our own" {
  set_time_limit(240s)
  tab = open_tab("/")
  add_class(tab, "Tray")
  add_photos(tab, [("aisle.png", samples.aisle)])
  for (left, right, bottom) in [(1000, 3000, 2000), (2500, 3050, 1500)] {
    draw_rectangle(tab, left, 1000, right, bottom)
    tab.click("Tray")
  }

  expect questions(tab) == ["90.9% of Tray 2 lies inside Tray 1. Is it one object, outlined twice?"]
  tab.click("Merge")
  expect tab.is_visible("Merged Tray 2 into Tray 1.") and selected(tab) == ["Tray 1"]
  [tray] = exported_json(tab).annotations else panic("there's one object")
  expect tray.category_id == 10 and tray.whole_area == 2_000_000
  expect tray.whole_bbox == [1000, 1000, 2000, 1000]
}

test "a merge that would make a loop is refused, until a statement is taken back" {
  set_time_limit(120s)
  var labels = cans_at([100, 110])
  box = labels.add(Object { outline: rectangle(150, 50, 300, 150), product: :box })
  labels.put_behind(1, box)
  labels.put_behind(box, 2)
  tab = open_with(labels)
  choose(tab, "Box 3")
  before = rows(tab) + questions(tab)
  tab.click("Merge")
  expect tab.is_visible(
    "That merge would put an object behind itself. Can 1 is already behind Box 3, which is behind Can 2."
  )
  expect rows(tab) + questions(tab) == before and tab.is_disabled("Undo")
  expect selected(tab) == ["Box 3"]

  tab.click("In front of Can 1")
  tab.click("Merge")
  expect exported_json(tab).annotations.map(it => (it.object, it.behind)) == [(1, []), (3, [1])]
}

test "a double click merges just one pair" {
  set_time_limit(120s)
  tab = open_with(cans_at([100, 105, 110]))
  choose(tab, "Can 1")
  tab.double_click(css(".duplicate:first-child button", text: "Merge"))
  expect rows(tab).size == 2
}

test "an unfinished outline outlasts a merge, and Undo takes back the merge" {
  set_time_limit(120s)
  tab = open_with(cans_at([100, 110]))
  tab.click("Outline")
  click_at(tab, [(600, 300), (700, 300), (700, 400)])
  tab.click("Merge")
  tab.click("Undo")
  expect rows(tab).size == 2
  tab.click("Outline")
  tab.click("Finish")
  expect outline_of(tab, 3) == "M600 300L700 300L700 400Z"
}

test "another tab hears of a merge, and no longer offers it" {
  set_time_limit(120s)
  first = open_with(ordered_against_both())
  second = open_tab("/")
  choose(second, "Baguette 3")
  expect second.is_visible("Merge")
  first.click("Merge")
  expect becomes_true(10s, () => rows(second) == rows(first))
  expect rows(second).size == 4 and selected(second).is_empty() and not second.is_visible("Merge")
}
