import json
import test_tabs { BrowserTab, css, open_blank_tab, open_tab }
import ../steps { choose, click_at, crossed, crossed_rows, open_with, questions, rows }

with test_tabs

const triangle: List<(Int, Int)> = [(100, 100), (300, 100), (300, 200), (100, 100)]

test "two tabs that work on different scenes each save to their own" {
  set_time_limit(120s)
  first = open_with(crossed())
  second = open_tab("/")
  second.click("Next scene")
  second.click("Outline")
  choose(first, "Bottle 2")
  click_at(second, triangle)
  first.click("Jar")

  second.reload()
  expect rows(second).map(row => row[..8]) == ["Object 1"]
  second.click("Previous scene")
  expect rows(second) == crossed_rows.map(row => row.replace("Bottle", "Jar"))
}

test "what's undone or redone is saved, and Undo starts afresh after a reload" {
  set_time_limit(120s)
  (buttons, count) = each(("Copy Undo", 2), ("Copy Undo Redo", 3))
  tab = open_with(crossed())
  choose(tab, "Bottle 2")
  for button in buttons.words() { tab.click(button) }
  tab.reload()
  expect rows(tab).size == count and tab.is_disabled("Undo") and tab.is_disabled("Redo")
}

test "a scene whose objects have all gone isn't offered for export" {
  set_time_limit(120s)
  tab = open_with(crossed())
  other = open_tab("/")
  tab.click("Export")
  other.click("Next scene")
  other.click("Outline")
  click_at(other, triangle)
  expect tab.is_visible("Include every labelled scene")
  other.click("Delete")
  expect not tab.is_visible("Include every labelled scene")
}

// A browser that's killed can lose the last minute of its local storage, so this takes back all
// that `steps` wrote there.
fn reopened_after_crash(tab: BrowserTab, steps: fn()) -> BrowserTab {
  on_disk = Map.of(tab.stored_keys(:local), key => (key, tab.stored(:local, key)))
  steps()
  tab.close()
  reopened = open_blank_tab()
  for key in reopened.stored_keys(:local) { reopened.store(:local, key, none) }
  for key, text in on_disk { reopened.store(:local, key, text) }
  reopened.visit("/")
  reopened
}

test "a new object outlasts a crash of the browser" {
  tab = open_with(crossed())
  reopened = reopened_after_crash(tab, () => {
    tab.click("Outline")
    click_at(tab, triangle)
  })

  expect rows(reopened).size == 3
}

test "so does every kind of change" {
  set_time_limit(120s)
  var doubled = crossed()
  _ = doubled.add(copy doubled.objects[2])
  tab = open_with(doubled)
  choose(tab, "Bottle 2")
  var seen = List<Text>()
  reopened = reopened_after_crash(tab, () => {
    buttons = each(
      "Jar",
      "Delete",
      "Behind Baguette 1",
      "In front of Baguette 1",
      "Keep both",
      "Merge",
      "Jar,Copy,Undo",
      "Copy,Undo,Redo",
    )
    for button in buttons.split(',') { tab.click(button) }
    seen = rows(tab) + questions(tab)
  })

  expect rows(reopened) + questions(reopened) == seen
}

test "a scene that can't be read costs no other, and a copy is kept when it's replaced" {
  set_time_limit(120s)
  tab = open_with(crossed(), scene: 2)
  choose(tab, "Bottle 2")
  tab.click("Copy")
  looped = json.encode(crossed()).replace(`"links":[`, `"links":[{"back":2,"front":1},`)
  tab.store_file("scenes/1", looped.bytes)
  tab.reload()
  notice = "Your saved labels couldn't be read, so this scene has started afresh."
  expect rows(tab).size == 3 and not tab.is_visible(notice)

  tab.click("Previous scene")
  expect rows(tab).is_empty() and tab.is_visible(notice)
  tab.click("Outline")
  click_at(tab, triangle)
  tab.click("Jar")
  tab.reload()
  expect rows(tab).size == 1 and not tab.is_visible(notice)
  expect tab.stored_file("unread/1")?.text() == looped
}

test "labels of another size are never shown on a scene" {
  tab = open_with(crossed())
  other = json.encode(crossed()).replace(`"width":960`, `"width":4000`)
  tab.store_file("scenes/1", other.bytes)
  tab.reload()
  expect rows(tab).is_empty()
  expect tab.is_visible("Your saved labels couldn't be read, so this scene has started afresh.")
}
