import test_tabs { BrowserTab, css, open_tab }
import ../rules/classes { Classes }
import ../rules/labels { Labels, Object }
import ../rules/sketches { rectangle }
import ../samples/samples
import ../scenes/stocking
import ../steps { add_photos, choose, draw_rectangle, open_with, stage }

with test_tabs

fn are_apart(tab: BrowserTab) -> Bool {
  boxes = tab.bounding_boxes(css(".tag"))
  boxes.all(one => boxes.count(other => one.overlaps(other)) == 1)
}

test "no two tags overlap in scene 30, whichever object is selected" {
  set_time_limit(240s)
  answer = stocking.stock(30).answer()
  tab = open_with(answer, scene: 30)
  expect answer.objects.size == 28 and are_apart(tab)
  for id, _ in answer.objects {
    name = answer.name(id, Classes())
    choose(tab, name)
    expect are_apart(tab) and tab.texts(css(".tag"))[0] == name
  }
}

test "nor on a phone, where they're larger beside the picture" {
  set_time_limit(120s)
  tab = open_with(stocking.stock(30).answer(), scene: 30)
  tab.resize(360, 740)
  expect are_apart(tab) and tab.bounding_boxes(css(".tag"))[0].height > 14.0
  tab.click("Zoom in")
  expect are_apart(tab)
}

test "a tag shrinks or goes for the selected one, and comes back when zoom makes room" {
  set_time_limit(120s)
  var labels = Labels()
  for left in [400, 446, 466] {
    _ = labels.add(Object { outline: rectangle(left, 280, left + 20, 320), product: :can })
  }

  tab = open_with(labels)
  expect tab.texts(css(".tag")) == ["Can 1", "2"]
  choose(tab, "Can 3")
  expect tab.texts(css(".tag")) == ["Can 3", "Can 1"]
  for _ in 0..2 { tab.click("Zoom in") }
  expect tab.texts(css(".tag")) == ["Can 3", "Can 1", "Can 2"]
}

test "a tag has one size and stays in the frame, on a photo of any size" {
  set_time_limit(120s)
  tab = open_tab("/")
  on_scene = tab.bounding_boxes(css(".tag"))[0].height
  (photo, right, bottom) = each((samples.tiny, 1, 1), (samples.square, 4000, 150))
  add_photos(tab, [("photo.png", photo)])
  draw_rectangle(tab, 0, 0, right, bottom)
  (tag, frame) = (tab.bounding_box(css(".tag")), tab.bounding_box(stage()))
  expect (tag.height - on_scene).abs() < 0.5 and tag.x >= frame.x and tag.y >= frame.y - 1.0
}
