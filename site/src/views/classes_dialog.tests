import json
import test_tabs { BrowserTab, css, open_tab }
import ../rules/labels { Labels, Object }
import ../rules/sketches { rectangle }
import ../samples/samples
import ../steps {
  add_class, add_photos, choose, crossed, draw_rectangle, enter, exported_csv, exported_json,
  open_with, questions, rows,
}

with test_tabs

fn offered(tab: BrowserTab) -> List<Text> { tab.texts(css(".classes button"))[9..] }

test "a class is trimmed and saved, and a bad name is refused with the reason" {
  set_time_limit(180s)
  tab = open_with(crossed())
  choose(tab, "Bottle 2")
  tab.click("Classes")
  enter(tab, "New class", " Tray ")
  expect tab.value("Class 10") == "Tray" and tab.value("New class") == ""
  for (name, reason) in [
    ("tray", "That name is taken."),
    ("CAN", "That name is taken."),
    ("Unnamed", "That name is taken."),
    ("  ", "A class needs a name."),
    ("1".repeat(41), "A name can have at most 40 characters."),
  ] {
    enter(tab, "New class", name)
    expect tab.texts(css("form .danger")) == [reason]
  }

  tab.reload()
  choose(tab, "Bottle 2")
  expect offered(tab) == ["Tray"] and rows(tab).size == 2
}

test "our own class is flagged and counted, and keeps its id when it's renamed" {
  set_time_limit(240s)
  tab = open_tab("/")
  add_class(tab, " Tray ")
  add_photos(tab, [("square.png", samples.square)])
  for (left, right, bottom) in [(100, 400, 400), (310, 410, 200)] {
    draw_rectangle(tab, left, 100, right, bottom)
    tab.click("Tray")
  }

  expect questions(tab) == ["90.0% of Tray 2 lies inside Tray 1. Is it one object, outlined twice?"]
  for button in ["Keep both", "Classes"] { tab.click(button) }
  name = `Tray, 6" deep`
  enter(tab, "Class 10", name)
  tab.click("Close")
  expect tab.count(css(".duplicate")) == 0 and tab.texts(css(".counts .badge")) == ["{name} × 2"]

  dataset = exported_json(tab)
  expect dataset.annotations.map(it => (it.category_id, it.likely_duplicate_of.size))
    == [(10, 0), (10, 0)]
  expect dataset.categories[9..].map(it => (it.id, it.name)) == [(10, name)]
  expect exported_csv(tab).map(row => row[2]) == [name, name]
}

test "Undo takes back naming an object, but not adding or renaming its class" {
  set_time_limit(180s)
  tab = open_with(crossed())
  add_class(tab, "Tray")
  expect tab.is_disabled("Undo")
  choose(tab, "Bottle 2")
  for button in ["Tray", "Classes"] { tab.click(button) }
  enter(tab, "Class 10", "Crate")
  for button in ["Close", "Undo"] { tab.click(button) }
  expect rows(tab)[1].starts_with("Bottle 2") and offered(tab) == ["Crate"]
  tab.click("Redo")
  expect rows(tab)[1].starts_with("Crate 2")
}

test "two tabs share their classes" {
  set_time_limit(180s)
  (one, other) = (open_with(crossed()), open_tab("/"))
  other.click("Classes")
  other.type("New class", "Crate")
  add_class(one, "Tray")
  other.click("Add")
  expect ["Class 10", "Class 11"].map(field => other.value(field)) == ["Tray", "Crate"]
  choose(one, "Bottle 2")
  expect offered(one) == ["Tray", "Crate"]
}

test "no id is given out while the classes can't be stored, or can't be read" {
  set_time_limit(180s)
  tab = open_with(crossed())
  add_class(tab, "Tray")
  choose(tab, "Bottle 2")
  tab.click("Tray")
  is_full = each(true, false)
  if is_full {
    tab.set_storage_full(true)
  } else {
    tab.store_file("classes/index", "damaged".bytes)
    tab.reload()
    expect tab.is_visible("The names of your own classes couldn't be read.")
  }

  tab.click("Classes")
  enter(tab, "New class", "Crate")
  expect tab.texts(css("form .danger")) == ["This browser couldn't store it."]
  expect rows(tab)[1].starts_with(if is_full { "Tray 2" } else { "Class 10 2" })
}

test "a bad name gets its own reason, even while no class can be stored" {
  set_time_limit(180s)
  tab = open_tab("/")
  is_full = each(true, false)
  if is_full {
    tab.set_storage_full(true)
  } else {
    tab.store_file("classes/index", "damaged".bytes)
  }

  tab.click("Classes")
  for (name, reason) in [
    ("can", "That name is taken."),
    ("  ", "A class needs a name."),
    ("Crate", "This browser couldn't store it."),
  ] {
    enter(tab, "New class", name)
    expect tab.texts(css("form .danger")) == [reason]
  }

  if is_full { tab.set_storage_full(false) } else { tab.store_file("classes/index", none) }
  enter(tab, "New class", "Crate")
  expect tab.value("Class 10") == "Crate" and tab.count(css("form .danger")) == 0
}

test "the longest names, and a large photo's boxes, fit the page" {
  set_time_limit(180s)
  tab = open_tab("/")
  name = "W".repeat(40)
  add_class(tab, name)
  add_photos(tab, [("{name}.png", samples.square)])
  draw_rectangle(tab, 1000, 1000, 3888, 3888)
  for button in [name, "Copy"] { tab.click(button) }
  expect not tab.overflows_horizontally(css(".inventory td:nth-last-child(-n + 2), aside"))
  tab.resize(360, 740)
  expect not tab.overflows_horizontally(css("html"))
  for button in [css("#pictures"), "Classes", "Export"] {
    tab.click(button)
    expect not tab.overflows_horizontally(css("dialog"))
    tab.click("Close")
  }
}

test "names that were saved before they'd have been refused still open and export" {
  set_time_limit(180s)
  names: List<Text> = ["Tray 2", "Tray  2", "\u{200b}", "Object"]
  var labels = Labels()
  for at in 0..4 {
    _ = labels.add(Object {
      outline: rectangle(100 * at, 0, 100 * at + 50, 50),
      product: :own(10 + at),
    })
  }

  tab = open_with(labels)
  tab.store_file("classes/index", (`{"own":` + json.encode(names) + "}").bytes)
  tab.reload()
  dataset = exported_json(tab)
  expect dataset.categories[9..].map(it => (it.id, it.name))
    == List.filled_by(4, at => (10 + at, names[at]))
  expect dataset.annotations.map(it => it.category_id) == [10, 11, 12, 13]
  expect exported_csv(tab).map(row => row[2]) == names

  tab.click("Classes")
  enter(tab, "New class", "Crate")
  enter(tab, "Class 12", "Pallet")
  tab.reload()
  tab.click("Classes")
  expect List.filled_by(5, at => tab.value("Class {10 + at}"))
    == ["Tray 2", "Tray  2", "Pallet", "Object", "Crate"]
}
