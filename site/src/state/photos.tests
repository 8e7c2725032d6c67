import test_tabs { BrowserTab, css, open_tab }
import ../samples/samples
import ../steps { add_photos, draw_rectangle, open_picture, rows, settle }

with test_tabs

fn refused(tab: BrowserTab) -> List<Text> { tab.texts(css(".refusals li")) }

test "a photo that's chosen is labelled in its own pixels, and is open after a reload" {
  set_time_limit(120s)
  tab = open_tab("/")
  expect tab.is_visible("Check my work")
  tab.add_file("door.png", "image/png", samples.door)
  tab.type(css("input[type=file]"), "door.png")
  settle(tab)
  expect open_picture(tab) == "door.png" and not tab.is_visible("Check my work")
  expect tab.is_visible("Nothing is outlined in this photo yet.")

  draw_rectangle(tab, 20, 400, 120, 450)
  tab.reload()
  expect open_picture(tab) == "door.png"
  expect rows(tab) == ["Object 1 0.0% 1 100 × 50 at 20, 400 100 × 50 at 20, 400"]
}

test "each file that's refused is named, and the first of the others opens" {
  set_time_limit(120s)
  tab = open_tab("/")
  add_photos(tab, [("door.png", samples.door)])
  add_photos(tab, [
    ("wide.png", samples.wide),
    ("notes.png", "Buy more trays".bytes),
    ("door.png", samples.other_door),
    ("square.png", samples.square),
    ("dot.png", samples.gif),
    ("cut.png", samples.aisle[..3000]),
    ("cut.jpg", samples.turned[..1500]),
    ("empty.png", []),
    ("tiny.png", samples.tiny),
  ])
  expect refused(tab) == [
    "wide.png wasn't added: it has a side over 4096 pixels.",
    "notes.png wasn't added: it isn't a readable PNG or JPEG.",
    "door.png wasn't added: a different photo already has that name.",
    "dot.png wasn't added: it isn't a readable PNG or JPEG.",
    "cut.png wasn't added: it isn't a readable PNG or JPEG.",
    "cut.jpg wasn't added: it isn't a readable PNG or JPEG.",
    "empty.png wasn't added: it isn't a readable PNG or JPEG.",
  ]
  expect open_picture(tab) == "square.png"
  tab.click("Next photo")
  expect open_picture(tab) == "tiny.png" and tab.is_disabled("Next photo")

  add_photos(tab, [("door.png", samples.door)])
  expect open_picture(tab) == "door.png" and tab.is_disabled("Previous photo")
  expect refused(tab).is_empty()
}

test "a photo that can't be stored is refused" {
  set_time_limit(120s)
  tab = open_tab("/")
  tab.set_storage_full(true)
  add_photos(tab, [("door.png", samples.door)])
  expect refused(tab) == ["door.png wasn't added: this browser couldn't store it."]
  expect open_picture(tab) == "Scene 1 · Tidy"
  tab.click("Dismiss")
  expect refused(tab).is_empty()
}
