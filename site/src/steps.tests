// What the page tests share.
import csv
import json
import test_tabs { BrowserTab, TestFile, becomes_true, css, in_row, open_tab }
import ./exports/coco { Dataset }
import ./rules/geometry { Dimensions }
import ./rules/labels { Labels, Object }
import ./rules/product { Product }
import ./rules/sketches { rectangle }
import ./samples/samples

// Opens a scene with these labels. A record can only be stored once the page is open.
pub fn open_with(labels: Labels, scene: Int = 1) -> BrowserTab {
  tab = open_tab("/")
  store_labels(tab, scene, labels)
  tab.store(:local, "scene", "{scene}")
  tab.reload()
  tab
}

// Saves a scene's or a photo's labels, as another tab would.
pub fn store_labels(tab: BrowserTab, picture_id: Int, labels: Labels) {
  tab.store_file("scenes/{picture_id}", json.encode(labels).bytes)
}

// A baguette of 400 by 100, which a bottle cuts into pieces that are 100 and 200 wide.
pub fn crossed() -> Labels {
  var labels = Labels()
  baguette = labels.add(Object { outline: rectangle(100, 200, 500, 300), product: :baguette })
  bottle = labels.add(Object { outline: rectangle(200, 100, 300, 400), product: :bottle })
  labels.put_behind(baguette, bottle)
  labels
}

// The baguette's right piece is outlined again, as Baguette 3.
pub fn piece_twice() -> Labels {
  var labels = crossed()
  _ = labels.add(Object { outline: rectangle(300, 200, 500, 300), product: :baguette })
  labels
}

pub const crossed_rows: List<Text> = [
  "Baguette 1 Bottle 2 25.0% 2 400 × 100 at 100, 200 400 × 100 at 100, 200",
  "Bottle 2 0.0% 1 100 × 300 at 200, 100 100 × 300 at 200, 100",
]

pub fn rows(tab: BrowserTab) -> List<Text> { tab.texts(css(".inventory tbody tr:has(.name)")) }

// What Second look asks.
pub fn questions(tab: BrowserTab) -> List<Text> { tab.texts(css(".second-look li p")) }

pub fn outline_of(tab: BrowserTab, id: Int) -> Text? {
  tab.attribute(css(".object[data-id='{id}'] .whole"), "d")
}

pub fn stage() -> Text { css("#stage") }

// Presses at the first point and moves through the others, without letting go.
pub fn hold_and_move(tab: BrowserTab, points: [(Int, Int)]) {
  for at, (x, y) in points {
    tab.point_at(stage(), F64(x), F64(y))
    if at == 0 { tab.pointer_down() }
  }
}

pub fn drag(tab: BrowserTab, points: [(Int, Int)]) {
  hold_and_move(tab, points)
  tab.pointer_up()
}

pub fn click_at(tab: BrowserTab, points: [(Int, Int)]) {
  for point in points { drag(tab, [point]) }
}

pub fn selected(tab: BrowserTab) -> List<Text> { tab.texts(css(".inventory [aria-current]")) }

pub fn choose(tab: BrowserTab, name: Str) { tab.click(css(".inventory .row-link", text: name)) }

// Drops these files on the page together, and waits until each has been added or refused.
pub fn add_photos(tab: BrowserTab, files: [(Str, [u8])]) {
  for (name, bytes) in files { tab.add_file(name, "image/png", bytes) }
  tab.drop_files(css(".top"), files.map(file => file.0))
  settle(tab)
}

pub fn settle(tab: BrowserTab) {
  if not becomes_true(60s, () => not tab.is_visible("Adding photos…")) {
    panic("it's still adding")
  }
}

pub fn open_picture(tab: BrowserTab) -> Text { tab.texts(css("#pictures")).join("") }

pub fn draw_rectangle(tab: BrowserTab, left: Int, top: Int, right: Int, bottom: Int) {
  tab.click("Outline")
  click_at(tab, [(left, top), (right, top), (right, bottom), (left, bottom)])
  tab.click("Finish")
}

// A drag can reach the frame's very edge, which a click can't.
pub fn trace_rectangle(tab: BrowserTab, left: Int, top: Int, right: Int, bottom: Int) {
  tab.click("Outline")
  drag(tab, [(left, top), (right, top), (right, bottom), (left, bottom)])
  tab.click("Finish")
}

// Adds door.png, with a can of 100 by 100 in its bottom right corner.
pub fn label_door(tab: BrowserTab) {
  add_photos(tab, [("door.png", samples.door)])
  trace_rectangle(tab, 200, 400, 300, 500)
  tab.click("Can")
}

pub fn enter(tab: BrowserTab, field: Str, text: Str) {
  tab.type(field, text)
  tab.press("enter")
}

pub fn add_class(tab: BrowserTab, name: Str) {
  tab.click("Classes")
  enter(tab, "New class", name)
  tab.click("Close")
}

pub fn remove_photo(tab: BrowserTab, name: Str) {
  for target in [css("#pictures"), "Photos", in_row(name, "Remove"), css(".confirm .danger")] {
    tab.click(target)
  }

  if not becomes_true(10s, () => tab.count(css(".photo b", text: name)) == 0) {
    panic("it's still listed")
  }

  tab.click("Close")
}

// Waits until the export dialog has checked the labels.
pub fn export_warnings(tab: BrowserTab) -> List<Text> {
  if not becomes_true(10s, () => tab.count(css(".preview")) == 1) { panic("it's still checking") }
  tab.texts(css("dialog .warning"))
}

// Adds 1.png, 2.png and so on, which are 4 by 3. Each has an object for each of its classes.
pub fn add_labelled_photos(tab: BrowserTab, photos: [List<Product?>]) {
  names = List.filled_by(photos.size, at => "{at + 1}.png")
  add_photos(tab, names.map(name => (name[..], samples.tiny)))
  for at, products in photos {
    var labels = Labels(Dimensions { width: 4, height: 3 })
    for product in products {
      _ = labels.add(Object { outline: rectangle(0, 0, 2, 2), product })
    }

    store_labels(tab, 1001 + at, labels)
  }

  tab.reload()
}

// Presses a button of the export dialog, and gives the files that it downloads.
pub fn exported(
  tab: BrowserTab,
  button: Str,
  wants_all: Bool = false,
  count: Int = 1,
) -> List<TestFile> {
  before = tab.downloads().size
  tab.click("Export")
  if wants_all { tab.click(css("dialog input[type=checkbox]")) }
  tab.click(button)
  if not becomes_true(10s, () => tab.downloads().size == before + count) {
    panic("the files didn't come")
  }

  tab.click("Close")
  tab.downloads()[before..]
}

pub fn exported_json(tab: BrowserTab, wants_all: Bool = false) -> Dataset {
  dataset_in(exported(tab, "Labels (JSON)", wants_all)[0])
}

pub fn exported_csv(tab: BrowserTab, wants_all: Bool = false) -> List<List<Text>> {
  rows_in(exported(tab, "Summary (CSV)", wants_all)[0])
}

pub fn dataset_in(file: TestFile) -> Dataset { json.decode<Dataset>(file.body) }

// The rows under the headings.
pub fn rows_in(file: TestFile) -> List<List<Text>> { csv.rows(file.text(), ',')[1..] }
