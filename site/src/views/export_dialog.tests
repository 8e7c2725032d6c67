import csv
import json
import test_tabs { becomes_true }
import ../steps { click_at, crossed, open_with, piece_twice }

with test_tabs

test "the files have what the page shows" {
  tab = open_with(crossed())
  for button in ["Export", "Labels (JSON)", "Summary (CSV)", "Picture (PNG)"] { tab.click(button) }
  expect becomes_true(10s, () => tab.downloads().size == 3)
  files = tab.downloads()
  expect files.map(file => file.name) == ["scene-01.json", "scene-01.csv", "scene-01.png"]

  baguette = json.decode<coco.Dataset>(files[0].body).annotations[0]
  expect baguette.hidden_percent == 25.0
  expect baguette.visible_pieces.map(piece => piece.area) == [20_000, 10_000]
  expect files[1].text().lines()[1]
    == "scene-01.png,1,baguette,25.0,2,2,40000,100,200,400,100,30000,100,200,400,100,,"

  // A PNG's header has its width and its height.
  expect files[2].body.be32(16) == 960 and files[2].body.be32(20) == 600
}

test "both files flag a piece that's outlined again, just while the page does" {
  set_time_limit(120s)
  tab = open_with(piece_twice())
  is_kept = each(false, true)
  if is_kept { tab.click("Keep both") }
  for button in ["Export", "Labels (JSON)", "Summary (CSV)"] { tab.click(button) }
  expect becomes_true(10s, () => tab.downloads().size == 2)
  files = tab.downloads()

  // Each object has its guessed orders, and then its likely duplicates.
  in_json = json.decode<coco.Dataset>(files[0].body).annotations
    .map(it => (it.order_guessed_with, it.likely_duplicate_of))
  in_csv = csv.rows(files[1].text(), ',')[1..].map(row => row[16..].join(","))
  if is_kept {
    expect in_json == [([3], []), ([], []), ([1], [])] and in_csv == ["3,", ",", "1,"]
  } else {
    expect in_json == [([], [3]), ([], []), ([], [1])] and in_csv == [",3", ",", ",1"]
  }
}

test "every labelled scene can go in one file, with a warning of what's unsettled" {
  set_time_limit(120s)
  tab = open_with(crossed())
  tab.click("Next scene")
  tab.click("Outline")
  click_at(tab, [(100, 100), (300, 100), (300, 200), (100, 100)])
  tab.click("Export")
  expect tab.is_visible("Export 1 object")
  expect tab.is_visible("1 thing needs a second look. The files mark the objects concerned.")
  tab.click("Include every labelled scene")
  expect tab.is_visible("Export 3 objects")
  tab.click("Labels (JSON)")
  dataset = json.decode<coco.Dataset>(tab.downloads()[0].body)
  expect dataset.annotations.map(it => it.image_id) == [1, 1, 2]

  for button in ["Summary (CSV)", "Pictures (PNG)"] { tab.click(button) }
  expect becomes_true(10s, () => tab.downloads().size == 4)
  files = tab.downloads()
  expect files.map(file => file.name)
    == ["all-scenes.json", "all-scenes.csv", "scene-01.png", "scene-02.png"]
  expect files[1].text().lines()[1..].map(line => line[..14])
    == ["scene-01.png,1", "scene-01.png,2", "scene-02.png,1"]

  // Each picture is of its own scene, and not of the one that's open.
  for button in ["Include every labelled scene", "Picture (PNG)"] { tab.click(button) }
  expect becomes_true(10s, () => tab.downloads().size == 5)
  expect tab.downloads()[4].body == files[3].body and files[2].body != files[3].body
}

test "an unfinished outline is left out, and the dialog says so" {
  tab = open_with(crossed())
  tab.click("Outline")
  click_at(tab, [(600, 100), (800, 100), (800, 200)])
  tab.click("Export")
  expect tab.is_visible("Export 2 objects")
  expect tab.is_visible("The outline that you're drawing is left out until you finish it.")
}
