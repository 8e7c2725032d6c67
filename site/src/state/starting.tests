// The page's first version saved every scene's labels in one slot. Only these tests start from
// that.
import test_tabs { BrowserTab, open_blank_tab }
import ../steps { choose, crossed_rows, exported_json, rows }

with test_tabs

// This is `crossed()`, as it was saved before labels had a size.
const crossed_text = `{"objects":[`
  + `[1,{"outline":{"corners":[{"x":100,"y":200},{"x":500,"y":200},{"x":500,"y":300},`
  + `{"x":100,"y":300}]},"product":"baguette"}],`
  + `[2,{"outline":{"corners":[{"x":200,"y":100},{"x":300,"y":100},{"x":300,"y":400},`
  + `{"x":200,"y":400}]},"product":"bottle"}]],`
  + `"order":{"front_to_back":[2,1],"links":[{"back":1,"front":2}]},"distinct":[],"next_id":3}`

fn slot_with(labels: Str, scenes: [Int]) -> Text {
  `{"scenes":[` + scenes.map(scene => "[{scene},{labels}]").join(",") + "]}"
}

fn open_with_slot(text: Str) -> BrowserTab {
  tab = open_blank_tab()
  tab.store(:local, "labels", text)
  tab.visit("/")
  tab
}

test "the first version's labels open on their own scenes, with no sample, and are exported" {
  set_time_limit(120s)
  tab = open_with_slot(slot_with(crossed_text, [2, 30]))
  expect rows(tab).is_empty()
  tab.click("Next scene")
  expect rows(tab) == crossed_rows
  expect exported_json(tab, wants_all: true).annotations.map(it => (it.image_id, it.hidden_percent))
    == [(2, 25.0), (2, 0.0), (30, 25.0), (30, 0.0)]
}

test "a change to them is saved, and leaves their slot and the other scenes as they were" {
  set_time_limit(120s)
  saved = slot_with(crossed_text, [1, 2])
  tab = open_with_slot(saved)
  (button, count) = each(("Copy", 4), ("Delete", 0))
  for name in ["Bottle 2", "Baguette 1"] {
    choose(tab, name)
    tab.click(button)
  }

  tab.reload()
  expect rows(tab).size == count and tab.stored(:local, "labels") == saved
  tab.click("Next scene")
  expect rows(tab) == crossed_rows
}

test "saved labels that have a loop in them aren't used, and the page says so" {
  looped = crossed_text.replace(`"links":[`, `"links":[{"back":2,"front":1},`)
  tab = open_with_slot(slot_with(looped, [1]))
  expect tab.is_visible("Your saved labels couldn't be read, so this scene has started afresh.")
}
