import test_tabs { BrowserTab, becomes_true, css, in_row, open_tab }
import ../samples/samples
import ../steps {
  add_photos, click_at, draw_rectangle, label_door, open_picture, remove_photo, rows, settle,
}

with test_tabs

fn refused(tab: BrowserTab) -> List<Text> { tab.texts(css(".refusals li")) }

test "a photo that's chosen is labelled in its own pixels, and is open after a reload" {
  set_time_limit(120s)
  tab = open_tab("/")
  expect tab.is_visible("Check my work")
  tab.add_file("door.png", "image/png", samples.door)
  tab.type(css("input[type=file]"), "door.png")
  settle(tab)
  expect open_picture(tab) == "door.png" and not tab.is_visible("Check my work")
  expect tab.is_visible("Nothing is outlined in this photo yet.")

  draw_rectangle(tab, 20, 400, 120, 450)
  tab.reload()
  expect open_picture(tab) == "door.png"
  expect rows(tab) == ["Object 1 0.0% 1 100 × 50 at 20, 400 100 × 50 at 20, 400"]
}

test "each file that's refused is named, and the first of the others opens" {
  set_time_limit(120s)
  tab = open_tab("/")
  add_photos(tab, [("door.png", samples.door)])
  add_photos(tab, [
    ("wide.png", samples.wide),
    ("notes.png", "Buy more trays".bytes),
    ("door.png", samples.other_door),
    ("square.png", samples.square),
    ("dot.png", samples.gif),
    ("cut.png", samples.aisle[..3000]),
    ("cut.jpg", samples.turned[..1500]),
    ("empty.png", []),
    ("tiny.png", samples.tiny),
  ])
  expect refused(tab) == [
    "wide.png wasn't added: it has a side over 4096 pixels.",
    "notes.png wasn't added: it isn't a readable PNG or JPEG.",
    "door.png wasn't added: a different photo already has that name.",
    "dot.png wasn't added: it isn't a readable PNG or JPEG.",
    "cut.png wasn't added: it isn't a readable PNG or JPEG.",
    "cut.jpg wasn't added: it isn't a readable PNG or JPEG.",
    "empty.png wasn't added: it isn't a readable PNG or JPEG.",
  ]
  expect open_picture(tab) == "square.png"
  tab.click("Next photo")
  expect open_picture(tab) == "tiny.png" and tab.is_disabled("Next photo")

  add_photos(tab, [("door.png", samples.door)])
  expect open_picture(tab) == "door.png" and tab.is_disabled("Previous photo")
  expect refused(tab).is_empty()
}

test "a photo that can't be stored is refused" {
  set_time_limit(120s)
  tab = open_tab("/")
  tab.set_storage_full(true)
  add_photos(tab, [("door.png", samples.door)])
  expect refused(tab) == ["door.png wasn't added: this browser couldn't store it."]
  expect open_picture(tab) == "Scene 1 · Tidy"
  tab.click("Dismiss")
  expect refused(tab).is_empty()
}

test "files are counted as they're done, refused or not, and each batch starts again" {
  set_time_limit(120s)
  tab = open_tab("/")
  add_photos(tab, [("door.png", samples.door), ("dot.png", samples.gif)])
  expect tab.texts(css(".files-done")) == ["2 of 2 files done"]
  add_photos(tab, [("door.png", samples.door)])
  expect tab.texts(css(".files-done")) == ["1 of 1 file done"]
  for target in [css("#pictures"), "Tidy", "Scene 2"] { tab.click(target) }
  expect tab.count(css(".files-done")) == 0
}

fn with_two_cans_on_door() -> BrowserTab {
  tab = open_tab("/")
  label_door(tab)
  tab.click("Copy")
  tab
}

const two_would_go = "2 objects would go with it. This can't be undone."

test "Remove asks first, and then deletes one photo and its labels for good" {
  set_time_limit(120s)
  tab = with_two_cans_on_door()
  add_photos(tab, [("turned.jpg", samples.turned)])
  draw_rectangle(tab, 10, 10, 50, 50)
  for target in [css("#pictures"), in_row("door.png", "Remove")] { tab.click(target) }
  expect tab.is_visible("Remove door.png?") and tab.is_visible(two_would_go)
  tab.click("Cancel")
  expect tab.texts(css(".photo small")) == ["2 objects", "1 object"]
  keys = ["photos/1001", "photos/1001.small", "scenes/1001"]
  expect keys.all(key => tab.stored_file(key) is not none)

  tab.click("Close")
  remove_photo(tab, "door.png")
  expect becomes_true(10s, () => keys.all(key => tab.stored_file(key) is none))
  tab.reload()
  expect rows(tab).size == 1 and tab.is_disabled("Previous photo")
}

test "a tab that had a removed photo open can't put its labels on one of the same name" {
  set_time_limit(120s)
  stale = with_two_cans_on_door()
  old_labels = stale.stored_file("scenes/1001") else panic("they were just saved")
  stale.click("Outline")
  click_at(stale, [(10, 10), (90, 10), (90, 90)])
  tab = open_tab("/")
  remove_photo(tab, "door.png")
  add_photos(tab, [("door.png", samples.other_door)])

  expect becomes_true(10s, () => open_picture(stale) == "Scene 1 · Tidy")
  expect stale.is_disabled("Undo") and stale.count(css(".corner")) == 0 and rows(stale).size == 3

  // This is what it would have saved, had it not heard in time.
  tab.store_file("scenes/1001", old_labels.body)
  expect becomes_true(10s, () => tab.stored_file("scenes/1001") is none)
  stale.reload()
  expect stale.browser_messages().is_empty()
  for it in [tab, stale] {
    expect open_picture(it) == "door.png" and rows(it).is_empty()
  }
}

test "Remove asks again if another tab has outlined more meanwhile" {
  set_time_limit(120s)
  other = with_two_cans_on_door()
  tab = open_tab("/")
  for target in [css("#pictures"), "Remove"] { tab.click(target) }
  other.click("Copy")
  expect becomes_true(10s, () => tab.texts(css(".photo small")) == ["3 objects"])
  tab.click(css(".confirm .danger"))
  expect tab.is_visible("3 objects would go with it. This can't be undone.")
}

test "a photo can be removed while the storage is full, and its id isn't used again" {
  set_time_limit(120s)
  tab = with_two_cans_on_door()
  tab.set_storage_full(true)
  remove_photo(tab, "door.png")
  tab.set_storage_full(false)
  add_photos(tab, [("door.png", samples.door)])
  expect rows(tab).is_empty() and tab.stored_file("photos/1002")?.body == samples.door
}

test "photos whose list can't be read are left alone, and none is added over them" {
  set_time_limit(120s)
  tab = with_two_cans_on_door()
  tab.store_file("photos/index", "damaged".bytes)
  tab.reload()
  expect tab.is_visible("Your saved photos couldn't be read.")
  add_photos(tab, [("tiny.png", samples.tiny)])
  expect refused(tab) == ["tiny.png wasn't added: this browser couldn't store it."]
  expect tab.stored_file("photos/1001")?.body == samples.door
  expect tab.stored_file("scenes/1001") is not none
}

// Another tab leaves it like this if it removes a photo while the storage is full.
test "a photo whose file has gone while the list still has it is noticed, and can be added anew" {
  set_time_limit(120s)
  tab = with_two_cans_on_door()
  tab.store_file("photos/1001", none)
  if each(true, false) {
    expect becomes_true(10s, () => open_picture(tab) == "Scene 1 · Tidy")
  }

  add_photos(tab, [("door.png", samples.door)])
  expect open_picture(tab) == "door.png" and rows(tab).is_empty()
  expect tab.stored_file("photos/1002")?.body == samples.door
}
