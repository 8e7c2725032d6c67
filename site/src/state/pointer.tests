import test_tabs { css, open_tab, wait }
import ../rules/labels { Labels }
import ../steps { click_at, crossed, drag, open_with, outline_of, rows, selected, stage }

with test_tabs

const square: List<(Int, Int)> = [(100, 100), (300, 100), (300, 200), (100, 200)]
const square_row = "Object 1 0.0% 1 200 × 100 at 100, 100 200 × 100 at 100, 100"

test "an outline is closed at its first corner, or by its last again, and is saved" {
  tab = open_with(Labels())
  tab.click("Outline")
  click_at(tab, square + [each((103, 102), (100, 200))])
  expect rows(tab) == [square_row] and selected(tab) == ["Object 1"]
  tab.reload()
  expect rows(tab) == [square_row]
}

test "corners land under the pointer when the picture is zoomed" {
  tab = open_with(Labels())
  tab.click("Zoom in")
  tab.click("Outline")
  click_at(tab, [(300, 200), (600, 210), (400, 400)])
  tab.click("Finish")
  expect outline_of(tab, 1) == "M300 200L600 210L400 400Z"
}

test "a trace that comes back to its start is an outline" {
  tab = open_with(Labels())
  tab.click("Outline")
  drag(tab, square + [(100, 105)])
  expect rows(tab) == [square_row]
}

test "an interrupted trace leaves the corners that were there before it" {
  tab = open_with(Labels())
  tab.click("Outline")
  click_at(tab, square[..2])
  tab.finger_down(stage(), 400.0, 300.0)
  tab.finger_move(stage(), 600.0, 400.0)
  expect tab.count(css(".corner")) > 3
  tab.cancel_touch()
  expect tab.count(css(".corner")) == 2
}

test "corners in a line are refused, and Undo takes back one at a time" {
  tab = open_with(Labels())
  tab.click("Outline")
  click_at(tab, [(100, 100), (300, 100), (400, 100)])
  tab.click("Finish")
  expect tab.is_visible("That outline has nothing inside it.") and rows(tab).is_empty()
  tab.click("Undo")
  expect tab.is_disabled("Finish")
  click_at(tab, [(300, 200), (100, 200), (100, 100)])
  tab.click("Undo")
  expect rows(tab).is_empty()
  tab.click("Redo")
  expect rows(tab) == [square_row]
}

test "neither a half-drawn outline nor the history follows to another scene" {
  tab = open_with(Labels())
  tab.click("Outline")
  click_at(tab, square + [square[0]])
  tab.click("Outline")
  click_at(tab, square)
  tab.click("Next scene")
  expect tab.count(css(".corner")) == 0 and tab.is_disabled("Undo")
}

test "two tabs that draw at once keep each other's work" {
  first = open_with(Labels())
  second = open_tab("/")
  for tab in [first, second] {
    tab.click("Outline")
    click_at(tab, square)
  }

  for tab in [first, second] { tab.click("Finish") }
  expect rows(first).size == 2 and rows(second).size == 2 and first.is_disabled("Undo")
}

test "a click selects what's in front, the next what's behind, and one on nothing clears" {
  tab = open_with(crossed())
  for expected in ["Bottle 2", "Baguette 1", "Bottle 2"] {
    click_at(tab, [(250, 250)])
    expect selected(tab) == [expected]
    wait(1s)
  }

  click_at(tab, [(700, 50)])
  expect selected(tab).is_empty()
}
