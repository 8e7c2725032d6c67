import test_tabs { css, open_tab, wait }
import ../rules/labels { Labels }
import ../rules/sketches { rectangle }
import ../steps {
  choose, click_at, crossed, crossed_rows, drag, hold_and_move, open_with, outline_of, rows, stage,
}

with test_tabs

test "the figures follow a drag, which is one step to undo" {
  tab = open_with(crossed())
  choose(tab, "Bottle 2")
  hold_and_move(tab, [(250, 150), (300, 150), (500, 150)])
  moved = "Baguette 1 Bottle 2 12.5% 1 400 × 100 at 100, 200 350 × 100 at 100, 200"
  expect rows(tab)[0] == moved
  tab.pointer_up()
  expect rows(tab)[0] == moved
  tab.click("Undo")
  expect rows(tab) == crossed_rows and tab.is_disabled("Undo")
}

test "a corner can be moved, and the middle of a side becomes a new one" {
  tab = open_with(crossed())
  choose(tab, "Bottle 2")
  drag(tab, [(202, 101), (150, -20)])
  drag(tab, [(300, 250), (350, 260)])
  expect outline_of(tab, 2) == "M150 0L300 100L350 260L300 400L200 400Z"
}

test "a double click removes a corner, down to three" {
  tab = open_with(crossed())
  choose(tab, "Bottle 2")
  click_at(tab, [(300, 100), (300, 100)])
  wait(1s)
  click_at(tab, [(200, 100), (200, 100)])
  expect outline_of(tab, 2) == "M200 100L300 400L200 400Z"
  expect tab.is_visible("An outline needs at least three corners.")
}

test "closing an outline with a double click doesn't remove its first corner" {
  tab = open_with(Labels())
  tab.click("Outline")
  click_at(tab, [(100, 100), (300, 100), (300, 200), (100, 200), (100, 100), (100, 100)])
  expect outline_of(tab, 1) == "M100 100L300 100L300 200L100 200Z"
}

test "a drag that's interrupted, or that turns into a pinch, changes nothing" {
  tab = open_with(crossed())
  choose(tab, "Bottle 2")
  tab.finger_down(stage(), 250.0, 150.0)
  tab.finger_move(stage(), 600.0, 150.0)
  expect rows(tab) != crossed_rows
  if each(true, false) {
    tab.cancel_touch()
  } else {
    tab.finger_down(stage(), 700.0, 300.0, finger: 2)
    for finger in 1..=2 { tab.finger_up(finger) }
  }

  expect rows(tab) == crossed_rows and tab.is_disabled("Undo")
}

test "an object that another tab deletes during a drag stays deleted" {
  tab = open_with(crossed())
  other = open_tab("/")
  choose(tab, "Bottle 2")
  hold_and_move(tab, [(250, 150), (400, 150)])
  choose(other, "Bottle 2")
  other.click("Delete")
  tab.pointer_up()
  expect rows(tab).size == 1
}

test "a double click on what's in front doesn't remove the corner that's hidden there" {
  var labels = crossed()
  labels.reshape(1, rectangle(250, 200, 500, 300))
  tab = open_with(labels)
  choose(tab, "Baguette 1")
  tab.click("Behind what I click")
  click_at(tab, [(253, 203), (253, 203)])
  expect outline_of(tab, 1) == "M250 200L500 200L500 300L250 300Z"
}

test "clicks that begin while no handle shows leave every outline as it was" {
  set_time_limit(120s)
  (key, count) = (each("b", "o"), each(1..=3))
  tab = open_with(crossed())
  before = [1, 2].map(id => outline_of(tab, id))
  for handle in grips.handles(crossed().objects[1].outline, shortest_side) {
    choose(tab, "Baguette 1")
    tab.press(key)
    expect tab.count(css(".handle")) == 0

    // This is just inside the baguette.
    place = (Int(handle.place.x).clamp(102, 498), Int(handle.place.y).clamp(202, 298))
    click_at(tab, List.filled(count, place))
    expect [1, 2].map(id => outline_of(tab, id)) == before
    tab.press("escape")
  }
}
