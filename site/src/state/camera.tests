import test_tabs { BrowserTab, css, open_tab }
import ../rules/labels { Labels }
import ../steps { drag, open_with, stage }

test "the picture zooms, pans as far as its edge, and zooms back out" with test_tabs {
  tab = open_tab("/")
  tab.click("Zoom in")
  expect tab.attribute(stage(), "viewBox") == "240 150 480 300"
  drag(tab, [(250, 160), (700, 400)])
  expect tab.attribute(stage(), "viewBox") == "0 0 480 300"
  tab.click("Zoom out")
  expect tab.attribute(stage(), "viewBox") == "0 0 960 600"
}

test "the keyboard can take the ring to the edge of a zoomed picture, and see it there"
    with test_tabs {
  set_time_limit(120s)
  tab = open_tab("/")
  tab.press_in("Zoom in", "enter")
  for key in "o {"shift+left ".repeat(48)}".words() { tab.press(key) }
  expect tab.attribute(css(".ring"), "cx") == "0"
  expect tab.attribute(stage(), "viewBox") == "0 150 480 300"
}

fn numbers_in(tab: BrowserTab, target: Str, attribute: Str) -> List<F64> {
  (tab.attribute(target, attribute) else "").words().list().filter_map(word => word.to_float())
}

fn ring_is_in_frame(tab: BrowserTab) -> Bool {
  frame = numbers_in(tab, stage(), "viewBox")
  ring = numbers_in(tab, css(".ring"), "cx") + numbers_in(tab, css(".ring"), "cy")
  [0, 1].all(axis => 0.0 <= ring[axis] - frame[axis] <= frame[axis + 2])
}

test "the ring stays in the frame, whichever way it goes and at every zoom" with test_tabs {
  set_time_limit(120s)
  arrow = each("left", "right", "up", "down")
  tab = open_with(Labels())
  tab.press("o")
  for button in ["Zoom in", "Zoom in", "Zoom in", "Zoom out"] {
    for _ in 0..6 {
      tab.press_in(stage(), "shift+{arrow}")
      expect ring_is_in_frame(tab)
    }

    tab.press_in(button, "enter")
    expect ring_is_in_frame(tab)
  }
}

test "with nothing to move, the arrows pan" with test_tabs {
  tab = open_with(Labels())
  tab.press_in("Zoom in", "enter")
  for (key, corner) in [
    ("left", "235 150"), ("up", "235 145"), ("shift+right", "285 145"), ("shift+down", "285 195"),
  ] {
    tab.press_in(stage(), key)
    expect numbers_in(tab, stage(), "viewBox").map(it => it.to_fixed(0)).join(" ")
      == "{corner} 480 300"
  }
}
