import test_tabs { css }
import ../rules/grips
import ../rules/labels { Labels }
import ../steps {
  add_class, choose, click_at, crossed, crossed_rows, drag, exported_csv, exported_json,
  hold_and_move, open_with, outline_of, rows, selected, stage,
}

with test_tabs

test "an object can be outlined, named, moved and deleted with keys alone" {
  set_time_limit(120s)
  tab = open_with(Labels())
  for key in "o left space shift+right space up space backspace shift+down space enter 3 right".words() {
    tab.press(key)
  }

  expect selected(tab) == ["Jar 1"] and outline_of(tab, 1) == "M480 300L490 300L490 309Z"
  for (key, count) in [
    ("c", 2), ("delete", 1), ("backspace", 1), ("ctrl+z", 2), ("ctrl+shift+z", 1),
  ] {
    tab.press(key)
    expect rows(tab).size == count
  }
}

test "the keys 1 to 9 give the first nine classes, and 0 doesn't give the tenth" {
  set_time_limit(240s)
  tab = open_with(crossed())
  add_class(tab, "Tray")
  choose(tab, "Baguette 1")
  for at, name in "Bottle Can Jar Box Carton Bag Apple Banana Baguette".words().list() {
    tab.press("{at + 1}")
    expect selected(tab) == ["{name} 1"]
    expect exported_json(tab).annotations[0].category_id == at + 1
    expect exported_csv(tab)[0][2] == name.lower_ascii()
  }

  tab.press("0")
  expect rows(tab) == crossed_rows
}

test "Enter finishes an outline that was clicked" {
  tab = open_with(Labels())
  tab.click("Outline an object")
  click_at(tab, [(100, 100), (300, 100)])
  tab.press("enter")
  expect tab.is_visible("An outline needs at least three corners.")
  click_at(tab, [(300, 200)])
  tab.press("enter")
  expect outline_of(tab, 1) == "M100 100L300 100L300 200Z"
}

test "Escape abandons a drag, and then the selection" {
  tab = open_with(crossed())
  choose(tab, "Bottle 2")
  hold_and_move(tab, [(250, 150), (600, 150)])
  tab.press("escape")
  tab.pointer_up()
  expect rows(tab) == crossed_rows and selected(tab) == ["Bottle 2"]
  tab.press("escape")
  expect selected(tab).is_empty()
}

test "keys do nothing to the scene while a dialog is open" {
  tab = open_with(crossed())
  choose(tab, "Bottle 2")
  tab.click("Keys and tips")
  expect tab.is_visible("Finish the outline")
  for key in ["delete", "3", "escape"] { tab.press(key) }
  expect rows(tab) == crossed_rows
}

test "a tool's key does the same whether or not that tool is already in hand" {
  set_time_limit(120s)
  key = each("o", "b")
  tab = open_with(crossed())
  for lens in editor.Lens.all {
    choose(tab, "Bottle 2")
    for _ in 0..2 {
      tab.click(lens.label)
      tab.press(key)
      expect tab.attribute("Picture", "aria-pressed") == "true"
      if key == "o" { expect tab.is_focused(stage()) }
    }
  }
}

test "one corner can be put right with keys alone" {
  tab = open_with(crossed())
  tab.press_in(css(".row-link", text: "Bottle 2"), "enter")
  for key in ["n", "shift+left", "up"] { tab.press_in(stage(), key) }
  expect outline_of(tab, 2) == "M190 99L300 100L300 400L200 400Z"
}

test "whatever a mouse can do with a handle, keys can do too" {
  set_time_limit(120s)
  tab = open_with(crossed())
  handles = grips.handles(crossed().objects[2].outline, 0.0)
  handle = handles[each(0..handles.size)]
  (x, y) = (Int(handle.place.x), Int(handle.place.y))
  (keys, removes) = match handle.grip {
    :corner(at) => each(("n ".repeat(at + 1), false), ("p ".repeat(4 - at), true))
    :side(at) => ("n ".repeat(at + 5) + "space ", false)  // This goes once round first.
    :body => panic("the body has no handle")
  }

  choose(tab, "Bottle 2")
  if removes { click_at(tab, [(x, y), (x, y)]) } else { drag(tab, [(x, y), (x + 20, y - 10)]) }
  by_mouse = outline_of(tab, 2)
  tab.click("Undo")
  for key in (
    keys + if removes { "backspace" } else { "shift+right shift+right shift+up" }
  ).words() {
    tab.press_in(stage(), key)
  }

  expect outline_of(tab, 2) == by_mouse
}

test "a picked corner is marked and brought into the frame, until it's let go" {
  set_time_limit(120s)
  tab = open_with(crossed())
  tab.click("Zoom in")
  choose(tab, "Bottle 2")
  for _ in 0..5 { tab.press_in(stage(), "n") }
  expect ["cx", "cy"].map(it => tab.attribute(css(".picked"), it)) == ["200", "100"]
  frame = (tab.attribute(stage(), "viewBox") else "").words().list()
  expect frame.map(it => it.to_float()?.round()) == [170.0, 70.0, 480.0, 300.0]

  way_out = each("escape", "Pulled apart", css(".row-link", text: "Baguette 1"))
  if way_out == "escape" { tab.press(way_out) } else { tab.click(way_out) }
  expect tab.count(css(".picked")) == 0
  tab.press("delete")
  expect rows(tab).size == 1
}
