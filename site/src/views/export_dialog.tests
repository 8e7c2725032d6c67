import codec
import sha256
import test_tabs { BrowserTab, becomes_true, css, open_tab }
import ../rules/labels { Labels, Object }
import ../rules/outline { Outline }
import ../rules/geometry { Dimensions, Point }
import ../rules/sketches { rectangle }
import ../samples/samples
import ../steps {
  add_photos, choose, click_at, crossed, dataset_in, draw_rectangle, export_warnings, exported,
  exported_csv, exported_json, open_with, piece_twice, rows, rows_in, stage, store_labels,
}

with test_tabs

test "the files have what the page shows" {
  tab = open_with(crossed())
  for button in ["Export", "Labels (JSON)", "Summary (CSV)", "Picture (PNG)"] { tab.click(button) }
  expect becomes_true(10s, () => tab.downloads().size == 3)
  files = tab.downloads()
  expect files.map(file => file.name) == ["scene-01.json", "scene-01.csv", "scene-01.png"]

  baguette = dataset_in(files[0]).annotations[0]
  expect baguette.hidden_percent == 25.0
  expect baguette.visible_pieces.map(piece => piece.area) == [20_000, 10_000]
  expect files[1].text().lines()[1]
    == "scene-01.png,1,baguette,25.0,2,2,40000,100,200,400,100,30000,100,200,400,100,,"

  // A PNG's header has its width and its height.
  expect files[2].body.be32(16) == 960 and files[2].body.be32(20) == 600
}

test "both files flag a piece that's outlined again, just while the page does" {
  set_time_limit(120s)
  tab = open_with(piece_twice())
  is_kept = each(false, true)
  if is_kept { tab.click("Keep both") }
  for button in ["Export", "Labels (JSON)", "Summary (CSV)"] { tab.click(button) }
  expect becomes_true(10s, () => tab.downloads().size == 2)
  files = tab.downloads()

  // Each object has its guessed orders, and then its likely duplicates.
  in_json =
    dataset_in(files[0]).annotations.map(it => (it.order_guessed_with, it.likely_duplicate_of))
  in_csv = rows_in(files[1]).map(row => row[16..].join(","))
  if is_kept {
    expect in_json == [([3], []), ([], []), ([1], [])] and in_csv == ["3,", ",", "1,"]
  } else {
    expect in_json == [([], [3]), ([], []), ([], [1])] and in_csv == [",3", ",", ",1"]
  }
}

test "every labelled scene can go in one file, with a warning of what's unsettled" {
  set_time_limit(120s)
  tab = open_with(crossed())
  tab.click("Next scene")
  tab.click("Outline")
  click_at(tab, [(100, 100), (300, 100), (300, 200), (100, 100)])
  tab.click("Export")
  expect tab.is_visible("Export 1 object")
  expect export_warnings(tab)
    == ["1 thing needs a second look. The files mark the objects concerned."]
  tab.click("Include every labelled scene")
  expect tab.is_visible("Export 3 objects")
  tab.click("Labels (JSON)")
  expect becomes_true(10s, () => tab.downloads().size == 1)
  dataset = dataset_in(tab.downloads()[0])
  expect dataset.annotations.map(it => it.image_id) == [1, 1, 2]

  for button in ["Summary (CSV)", "Pictures (PNG)"] { tab.click(button) }
  expect becomes_true(10s, () => tab.downloads().size == 4)
  files = tab.downloads()
  expect files.map(file => file.name)
    == ["all-scenes.json", "all-scenes.csv", "scene-01.png", "scene-02.png"]
  expect files[1].text().lines()[1..].map(line => line[..14])
    == ["scene-01.png,1", "scene-01.png,2", "scene-02.png,1"]

  // Each picture is of its own scene, and not of the one that's open.
  for button in ["Include every labelled scene", "Picture (PNG)"] { tab.click(button) }
  expect becomes_true(10s, () => tab.downloads().size == 5)
  expect tab.downloads()[4].body == files[3].body and files[2].body != files[3].body
}

test "an unfinished outline is left out, and the dialog says so" {
  tab = open_with(crossed())
  tab.click("Outline")
  click_at(tab, [(600, 100), (800, 100), (800, 200)])
  tab.click("Export")
  expect tab.is_visible("Export 2 objects")
  expect tab.is_visible("The outline that you're drawing is left out until you finish it.")
}

// A slanting bag behind a box, a can that's outlined twice, and an unnamed object with no order.
fn clutter(shift: Int) -> Labels {
  var labels = Labels(Dimensions { width: 300, height: 500 })
  corners = [Point { x: 10, y: 90 }, Point { x: 280, y: 20 + shift }, Point { x: 200, y: 190 }]
  bag = labels.add(Object { outline: Outline { corners }, product: :bag })
  box = labels.add(Object { outline: rectangle(100 + shift, 0, 150, 300), product: :box })
  labels.put_behind(bag, box)
  for top in [250, 255 + shift] {
    _ = labels.add(Object { outline: rectangle(120, top, 220, 400), product: :can })
  }

  if shift > 0 {
    _ = labels.add(Object { outline: rectangle(200, 380, 300, 500) })
  }

  labels
}

// The digests and the count came from the page while it still wrote each file in one piece.
test "three photos' files are the same, byte for byte, when they're written in parts" {
  set_time_limit(180s)
  tab = open_tab("/")
  add_photos(tab, [("a.png", samples.door), (`b, "2".png`, samples.door), ("é.png", samples.door)])
  for at in 0..3 { store_labels(tab, 1001 + at, clutter(4 * at)) }

  tab.reload()
  digests = ["Labels (JSON)", "Summary (CSV)"].map(
    button => codec.hex(sha256.sha256(exported(tab, button, wants_all: true)[0].body))
  )
  for button in ["Export", "Include every labelled photo"] { tab.click(button) }
  expect export_warnings(tab)
    == ["13 things need a second look. The files mark the objects concerned."]
  expect digests == [
    "416b4811451ca351ea3f95f5eb87c69788c45aa73a8e693202c4ff05a103e204",
    "9efc2808eaa8ebbfa86d88b845749b92b22a58e2254f6e2dea61225afb2fbcfc",
  ]
  expect tab.count(css(".cut-short")) == 0
}

// A photo of 300 by 500 with this many cans, no two of which touch.
fn cans(count: Int) -> Labels {
  var labels = Labels(Dimensions { width: 300, height: 500 })
  for at in 0..count {
    _ = labels.add(Object { outline: rectangle(2 * at, 0, 2 * at + 1, 1), product: :can })
  }

  labels
}

test "the preview takes in no more pictures once it has 1,000 objects" {
  set_time_limit(240s)
  tab = open_tab("/")
  names = List.filled_by(11, at => "{at + 1}.png")
  add_photos(tab, names.map(name => (name[..], samples.door)))
  for at in 0..11 {
    store_labels(tab, 1001 + at, cans(if at < 10 { 100 } else { 1 }))
  }

  tab.reload()
  for button in ["Export", "Include every labelled photo"] { tab.click(button) }
  expect export_warnings(tab).is_empty()
  expect tab.texts(css(".cut-short"))
    == ["This preview is cut short after 10 pictures. The file has all 11."]
  tab.click("Close")
  expect exported_csv(tab, wants_all: true).size == 1001

  choose(tab, "Can 1")
  for button in ["Delete", "Export", "Include every labelled photo"] { tab.click(button) }
  expect export_warnings(tab).is_empty()
  expect tab.is_visible("Export 1,000 objects") and tab.count(css(".cut-short")) == 0
}

const left_out = "Scene 1 is left out, since it has only the sample's labels."

fn outline_can_on_next_scene(tab: BrowserTab) {
  tab.click("Next scene")
  draw_rectangle(tab, 100, 100, 200, 300)
  tab.click("Can")
}

// The scenes and the count of objects in the JSON, and whether the dialog says that any is left
// out.
fn every_scene(tab: BrowserTab) -> (List<Int>, Int, Bool) {
  dataset = exported_json(tab, wants_all: true)
  for button in ["Export", "Include every labelled scene"] { tab.click(button) }
  says_so = tab.is_visible(left_out)
  tab.click("Close")
  (dataset.images.map(it => it.id), dataset.annotations.size, says_so)
}

test "the sample isn't exported with our own scenes, but can be alone" {
  set_time_limit(240s)
  tab = open_tab("/")
  outline_can_on_next_scene(tab)
  tab.click("Export")
  expect not tab.is_visible("Include every labelled scene") and not tab.is_visible(left_out)
  tab.click("Close")

  outline_can_on_next_scene(tab)
  expect every_scene(tab) == ([2, 3], 2, true)
  expect exported_csv(tab, wants_all: true).map(row => row[0]) == ["scene-02.png", "scene-03.png"]
  expect exported(tab, "Pictures (PNG)", wants_all: true, count: 2).map(file => file.name)
    == ["scene-02.png", "scene-03.png"]

  for _ in 0..2 { tab.click("Previous scene") }
  expect exported_json(tab).annotations.size == 3
  choose(tab, "Bottle 1")
  tab.click("Jar")
  expect every_scene(tab) == ([1, 2, 3], 5, false)
  tab.click("Undo")
  expect every_scene(tab) == ([2, 3], 2, true)
}

test "a scene 1 that's been emptied is exported as empty, and isn't taken for the sample" {
  set_time_limit(240s)
  tab = open_tab("/")
  for name in ["Bottle 1", "Baguette 2", "Box 3"] {
    choose(tab, name)
    tab.click("Delete")
  }

  alone = exported_json(tab)
  expect alone.images.size == 1 and alone.categories.size == 9 and alone.annotations.is_empty()
  expect exported(tab, "Summary (CSV)")[0].text().lines().map(line => line[..15])
    == ["picture,object,"]

  outline_can_on_next_scene(tab)
  tab.click("Previous scene")
  expect every_scene(tab) == ([2], 1, false)
}

// Each kind of change to the selected Bottle 1, and steps that take it back without Undo.
const changes: List<(Text, Text)> = [
  ("Jar", "Bottle"),
  ("Copy", "Delete"),
  ("Delete", "Undo"),
  ("right", "left"),
  ("In front of Baguette 2", "In front of Baguette 2"),
  ("Behind Baguette 2", "In front of Baguette 2"),
]

test "scene 1 is exported with the rest just while it doesn't look as it did on a first visit" {
  set_time_limit(240s)
  tab = open_tab("/")
  first_visit = rows(tab)
  outline_can_on_next_scene(tab)
  tab.click("Previous scene")
  for (change, change_back) in changes {
    choose(tab, "Bottle 1")
    for (step, is_sample) in [(change, false), (change_back, true)] {
      if step is "left" | "right" { tab.press_in(stage(), step) } else { tab.click(step) }
      shown = rows(tab)
      expect (shown == first_visit) == is_sample
      for button in ["Export", "Include every labelled scene"] { tab.click(button) }
      count = if is_sample { 1 } else { 1 + shown.size }
      expect tab.is_visible("Export {count.with_noun("object", "objects")}")
      expect tab.is_visible(left_out) == is_sample
      tab.click("Close")
    }
  }
}
