// Labelling and exporting photos, from end to end.
import test_tabs { BrowserTab, becomes_true, css, open_tab }
import ./exports/coco { Image }
import ./exports/png_reader { read_png }
import ./samples/samples
import ./steps {
  add_photos, choose, click_at, drag, draw_rectangle, exported, exported_json, label_door,
  open_picture, outline_of, questions, remove_photo, rows, rows_in, selected, settle, stage,
  trace_rectangle,
}

fn label_aisle(tab: BrowserTab) {
  add_photos(tab, [("aisle.png", samples.aisle)])
  draw_rectangle(tab, 1000, 2000, 3800, 2400)
  tab.click("Baguette")
  trace_rectangle(tab, 2000, 1500, 2400, 3000)
  for button in ["Bottle", "In front of Baguette 1"] { tab.click(button) }
}

test "a large photo is labelled in its own pixels, and exports the same after a reload"
    with test_tabs {
  set_time_limit(180s)
  tab = open_tab("/")
  label_aisle(tab)
  expect rows(tab) == [
    "Baguette 1 Bottle 2 14.3% 2 2800 × 400 at 1000, 2000 2800 × 400 at 1000, 2000",
    "Bottle 2 0.0% 1 400 × 1500 at 2000, 1500 400 × 1500 at 2000, 1500",
  ]

  dataset = exported_json(tab)
  [baguette, bottle] = dataset.annotations else panic("there are two objects")
  expect baguette.whole_area == 1_120_000 and baguette.hidden_percent == 14.3
  expect baguette.visible_pieces.map(piece => piece.area) == [560_000, 400_000]
  for runs in [baguette.segmentation, baguette.whole_segmentation] {
    expect runs.size == [3000, 4000] and runs.counts[..3] == [3_002_000, 400, 2600]
  }

  expect bottle.bbox == [2000, 1500, 400, 1500]
  tab.reload()
  expect open_picture(tab) == "aisle.png" and exported_json(tab) == dataset
  expect not tab.is_visible("Check my work")
}

test "arrows, copies and drags stop at a small photo's own edges" with test_tabs {
  set_time_limit(180s)
  tab = open_tab("/")
  label_door(tab)
  for key in ["right", "down"] { tab.press_in(stage(), key) }
  expect outline_of(tab, 1) == "M200 400L300 400L300 500L200 500Z"
  counts = exported_json(tab).annotations[0].segmentation.counts
  expect counts[..3] == [100_400, 100, 400] and counts.sum() == 150_000

  tab.click("Copy")
  expect outline_of(tab, 2) == "M200 388L300 388L300 488L200 488Z"
  expect questions(tab) == ["Can 1 and Can 2 are 78.6% alike. Is it one object, outlined twice?"]

  drag(tab, [(250, 420), (-200, 600)])
  drag(tab, [(100, 400), (500, -50)])
  for key in ["n", "n", "shift+right"] { tab.press_in(stage(), key) }
  expect outline_of(tab, 2) == "M0 400L300 0L100 500L0 500Z"
}

test "a JPEG that's marked as turned is upright, and is given back unchanged" with test_tabs {
  set_time_limit(180s)
  tab = open_tab("/")
  add_photos(tab, [("turned.jpg", samples.turned)])
  shown = tab.bounding_box(css("#stage image"))
  expect (400.0 * shown.width / shown.height).round() == 300.0
  expect exported_json(tab).images
    == [Image { id: 1001, file_name: "turned.jpg", width: 300, height: 400 }]
  expect exported(tab, "Picture (original)").map(file => (file.name, file.body))
    == [("turned.jpg", samples.turned)]

  // The red quarter has gone from the top left to the top right.
  small = read_png(tab.stored_file("photos/1001.small")?.body else panic("it has a thumbnail"))
  expect [(60, 80), (180, 80), (180, 240)].map(((x, y)) => small.channel(x, y, 0) > 200)
    == [false, true, false]
}

test "every labelled photo goes in one export, in the order added, and never with a scene"
    with test_tabs {
  set_time_limit(240s)
  tab = open_tab("/")
  label_aisle(tab)
  label_door(tab)
  tab.click("Copy")
  add_photos(tab, [("turned.jpg", samples.turned), ("square.png", samples.square)])
  add_photos(tab, [("aisle.png", samples.aisle)])
  expect open_picture(tab) == "aisle.png" and rows(tab).size == 2

  dataset = exported_json(tab, wants_all: true)
  expect dataset.images == [
    Image { id: 1001, file_name: "aisle.png", width: 4000, height: 3000 },
    Image { id: 1002, file_name: "door.png", width: 300, height: 500 },
  ]
  expect dataset.annotations.map(it => it.image_id) == [1001, 1001, 1002, 1002]
  summary = exported(tab, "Summary (CSV)", wants_all: true)[0]
  expect summary.name == "all-photos.csv"
  expect rows_in(summary).map(row => row[0]) == ["aisle.png", "aisle.png", "door.png", "door.png"]
  expect exported(tab, "Pictures (original)", wants_all: true, count: 2).map(file => file.body)
    == [samples.aisle, samples.door]

  tab.click(css("#pictures"))
  expect tab.count(css(".photo")) == 4
  for button in ["Tidy", "Scene 2"] { tab.click(button) }
  draw_rectangle(tab, 100, 100, 200, 200)
  tab.click("Next scene")
  expect exported_json(tab, wants_all: true).images.map(it => it.file_name) == ["scene-02.png"]
}

test "a photo that takes a removed one's name has no objects, and a new image id" with test_tabs {
  set_time_limit(180s)
  tab = open_tab("/")
  label_door(tab)
  first = exported_json(tab)
  remove_photo(tab, "door.png")
  add_photos(tab, [("door.png", samples.other_door)])
  second = exported_json(tab)
  expect second.annotations.is_empty() and second.images[0].id != first.images[0].id
}

test "two tabs that add photos give each its own id, and a name to just one" with test_tabs {
  set_time_limit(180s)
  (one, other) = (open_tab("/"), open_tab("/"))
  for (tab, door, last) in [(one, samples.door, "a.png"), (other, samples.other_door, "b.png")] {
    for (name, bytes) in [("square.png", samples.square), ("door.png", door), (last, door)] {
      tab.add_file(name, "image/png", bytes)
    }

    tab.drop_files(stage(), ["square.png", "door.png", last])
  }

  for tab in [one, other] { settle(tab) }
  expect [one, other].sum(tab => tab.count(css(".refusals li"))) == 1
  expect [1001, 1002, 1003, 1004].filter_map(id => one.stored_file("photos/{id}")?.name).sorted()
    == ["a.png", "b.png", "door.png", "square.png"]
}

test "on a tiny photo, a click selects by the pixel that it's on, and not beside the photo"
    with test_tabs {
  set_time_limit(180s)
  tab = open_tab("/")
  add_photos(tab, [("tiny.png", samples.tiny)])
  draw_rectangle(tab, 0, 1, 1, 2)
  for (x, expected) in [(-0.2, 0), (0.9, 1), (1.6, 0)] {
    tab.press("escape")
    tab.point_at(stage(), x, 1.9)
    tab.pointer_down()
    tab.pointer_up()
    expect selected(tab).size == expected
  }
}

test "handles keep their size on any photo, and zoom reaches single pixels" with test_tabs {
  set_time_limit(180s)
  tab = open_tab("/")
  choose(tab, "Bottle 1")
  on_scene = tab.bounding_boxes(css(".handle.corner"))[0].width
  add_photos(tab, [("square.png", samples.square)])
  draw_rectangle(tab, 1000, 1000, 3000, 3000)
  (frame, photo) = (tab.bounding_box(stage()), tab.bounding_box(css("#stage image")))
  expect (photo.height - frame.height).abs() < 1.0 and (photo.width - photo.height).abs() < 1.0
  for _ in 0..6 {
    expect (tab.bounding_boxes(css(".handle.corner"))[0].width - on_scene).abs() < 0.5
    tab.click("Zoom in")
  }

  expect tab.is_disabled("Zoom in") and tab.bounding_box(css("#stage image")).width > 7.0 * 4096.0
}

test "keys alone can outline a photo that's two pixels high, at any zoom" with test_tabs {
  set_time_limit(180s)
  tab = open_tab("/")
  add_photos(tab, [("strip.png", samples.strip)])
  for _ in 0..each(0, 6) { tab.press("+") }
  for key in "o shift+up space shift+right space shift+down space enter".words() { tab.press(key) }
  expect outline_of(tab, 1) == "M2048 0L2058 0L2058 2Z"
  for lens in ["Visible parts", "Pulled apart"] { tab.click(lens) }
  expect exported_json(tab).annotations.map(it => it.segmentation.size) == [[2, 4096]]
}

test "clicking about a photo at random breaks nothing" with test_tabs {
  set_time_limit(300s)
  tab = open_tab("/")
  label_door(tab)
  tab.click("Copy")
  tab.run_random_steps(60)
}
