import test_tabs { BrowserTab, becomes_true, css, open_tab }
import ../rules/product { Product }
import ../steps {
  add_class, add_labelled_photos, choose, dataset_in, enter, export_warnings, exported_csv,
  exported_json, remove_photo, rows, rows_in,
}

with test_tabs

test "annotations are numbered through the whole file, past a photo with no objects" {
  set_time_limit(180s)
  tab = open_tab("/")
  var photos = [3, 1, 0, 2, 1, 3].map(count => List<Product?>.filled(count, :can))
  photos[5][2] = none
  add_labelled_photos(tab, photos)
  dataset = exported_json(tab, wants_all: true)
  expect dataset.images.map(it => it.id) == [1001, 1002, 1004, 1005, 1006]
  expect dataset.annotations.map(it => it.id) == [1, 2, 3, 4, 5, 6, 7, 8, 9, 10]
  expect dataset.annotations.map(it => it.image_id)
    == [1001, 1001, 1001, 1002, 1004, 1004, 1005, 1006, 1006, 1006]
  expect dataset.categories[9..].map(it => (it.id, it.name)) == [(0, "unnamed")]
  expect exported_csv(tab, wants_all: true).size == 10
}

// These are 1.png to 12.png, each with one object, and the last two are still to come.
fn start_twelve_pictures(tab: BrowserTab, product: Product) {
  add_labelled_photos(tab, List<List<Product?>>.filled(12, [product]))
  for button in ["Export", "Include every labelled photo"] { tab.click(button) }
  _ = export_warnings(tab)
  tab.click("Pictures (original)")
  if not becomes_true(10s, () => tab.downloads().size == 10) { panic("the first ten didn't come") }
}

test "a file has the labels as they were when its button was pressed, and goes on being made" {
  set_time_limit(180s)
  tab = open_tab("/")
  start_twelve_pictures(tab, :can)
  for button in ["Labels (JSON)", "Summary (CSV)", "Summary (CSV)", "Close"] { tab.click(button) }
  choose(tab, "Can 1")
  for button in ["Jar", "Export", "Include every labelled photo", "Summary (CSV)", "Close"] {
    tab.click(button)
  }

  expect tab.texts(css(".progress")) == [
    "Pictures: 10 of 12 pictures done",
    "all-photos.json: 0 of 12 pictures done",
    "all-photos.csv: 0 of 12 pictures done",
    "all-photos.csv: 0 of 12 pictures done",
  ]
  expect becomes_true(10s, () => tab.downloads().size == 15) and tab.count(css(".progress")) == 0
  files = tab.downloads()[12..]
  expect dataset_in(files[0]).annotations.map(it => it.category_id) == List.filled(12, 2)
  expect files[1..].map(file => rows_in(file)[0][2]) == ["can", "jar"]
}

test "a picture that can't be given is named, and the others still come" {
  set_time_limit(180s)
  tab = open_tab("/")
  start_twelve_pictures(tab, :can)
  tab.click("Close")
  remove_photo(tab, "11.png")
  expect becomes_true(10s, () => tab.is_visible("This browser couldn't make 11.png."))
  expect tab.downloads()[10..].map(file => file.name) == ["12.png"]
}

test "so are two, and the JSON that was asked for still lists them" {
  set_time_limit(180s)
  tab = open_tab("/")
  start_twelve_pictures(tab, :can)
  for button in ["Labels (JSON)", "Close"] { tab.click(button) }
  for name in ["11.png", "12.png"] { remove_photo(tab, name) }
  expect becomes_true(10s, () => tab.downloads().size == 11)
  expect tab.is_visible("This browser couldn't make 11.png and 1 more.")
  files = tab.downloads()
  expect files[..10].map(file => file.name) == List.filled_by(10, at => "{at + 1}.png")
  expect dataset_in(files[10]).images.map(it => it.file_name)
    == List.filled_by(12, at => "{at + 1}.png")
}

test "a class that's renamed while files wait their turn keeps its old name in them" {
  set_time_limit(180s)
  tab = open_tab("/")
  add_class(tab, "Tray")
  start_twelve_pictures(tab, :own(10))
  for button in ["Labels (JSON)", "Summary (CSV)", "Close", "Classes"] { tab.click(button) }
  enter(tab, "Class 10", "Crate")
  tab.click("Close")
  expect rows(tab)[0].starts_with("Crate 1") and tab.downloads().size == 10

  expect becomes_true(10s, () => tab.downloads().size == 14)
  files = tab.downloads()[12..]
  expect dataset_in(files[0]).categories[9..].map(it => it.name) == ["Tray"]
  expect rows_in(files[1]).map(row => row[2]) == List<Text>.filled(12, "Tray")
}
