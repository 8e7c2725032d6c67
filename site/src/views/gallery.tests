import test_tabs { css, open_tab }
import ../samples/samples
import ../steps {
  add_photos, crossed, crossed_rows, draw_rectangle, open_picture, open_with, rows, settle,
}

with test_tabs

test "each scene has its own labels" {
  tab = open_with(crossed())
  expect tab.is_disabled("Previous scene")
  tab.click("Next scene")
  expect tab.is_visible("Scene 2 · Tidy") and rows(tab).is_empty()
  tab.click(css("#pictures"))
  expect tab.texts(css(".thumbnail > span"))[..2] == ["Scene 1 2 outlined", "Scene 2"]
  tab.click(css(".thumbnail", showing: "outlined"))
  expect rows(tab) == crossed_rows
}

test "the page comes back to the scene that was open" {
  set_time_limit(120s)
  tab = open_tab("/")
  tab.click(css("#pictures"))
  tab.click("Jumbled")
  tab.click("Scene 36")
  tab.reload()
  expect tab.is_visible("Scene 36 · Jumbled") and tab.is_disabled("Next scene")
}

test "photos are listed apart from the scenes, with their thumbnails and counts" {
  set_time_limit(120s)
  tab = open_with(crossed())
  for target in [css("#pictures"), "Photos"] { tab.click(target) }
  expect tab.count(css(".thumbnail")) == 0
  tab.add_file("door.png", "image/png", samples.door)
  tab.drop_files(css(".more"), ["door.png"])
  settle(tab)
  draw_rectangle(tab, 20, 400, 120, 450)
  add_photos(tab, [("turned.jpg", samples.turned)])

  tab.click(css("#pictures"))
  expect tab.texts(css(".photo b, .photo small"))
    == ["door.png", "1 object", "turned.jpg", "0 objects"]
  expect tab.count(css(".thumbnail img")) == 2
  tab.click(css(".thumbnail", showing: "door.png"))
  expect open_picture(tab) == "door.png" and rows(tab).size == 1

  for target in [css("#pictures"), "Tidy", css(".thumbnail", showing: "outlined")] {
    tab.click(target)
  }

  tab.reload()
  expect rows(tab) == crossed_rows
}
