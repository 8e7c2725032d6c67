import test_tabs { css }
import ../rules/labels { Labels, Object }
import ../rules/sketches { rectangle }
import ../steps { choose, click_at, crossed, crossed_rows, open_with, rows }

with test_tabs

// The box overlaps both of the others, and is said to lie behind the baguette.
fn three_deep() -> Labels {
  var labels = crossed()
  box = labels.add(Object { outline: rectangle(250, 250, 450, 450), product: :box })
  labels.put_behind(box, 1)
  labels
}

test "turning a pair round cuts the other one in two" {
  tab = open_with(crossed())
  choose(tab, "Baguette 1")
  tab.click("In front of Bottle 2")
  expect rows(tab) == [
    "Baguette 1 0.0% 1 400 × 100 at 100, 200 400 × 100 at 100, 200",
    "Bottle 2 Baguette 1 33.3% 2 100 × 300 at 200, 100 100 × 300 at 200, 100",
  ]
}

test "the buttons put an object behind two things, and change one statement at a time" {
  tab = open_with(three_deep())
  choose(tab, "Box 3")
  tab.click("Behind Bottle 2")
  expect rows(tab)[2].starts_with("Box 3 Baguette 1, Bottle 2 37.5%")
  tab.click("In front of Baguette 1")
  expect rows(tab)[0].starts_with("Baguette 1 Bottle 2, Box 3 43.8%")
  expect rows(tab)[2].starts_with("Box 3 Bottle 2 18.8%")
  tab.click("Behind Bottle 2")
  expect rows(tab)[0].starts_with("Baguette 1 Bottle 2, Box 3 43.8%")
  expect rows(tab)[2].starts_with("Box 3 18.8%")
}

test "a loop is refused and explained, and is allowed once a statement is taken back" {
  tab = open_with(three_deep())
  before = rows(tab)
  choose(tab, "Bottle 2")
  expect tab.texts(css(".neighbors small")) == ["in front, through others"]
  tab.click("Behind Box 3")
  expect tab.is_visible(
    "That would put Bottle 2 behind itself. Box 3 is already behind Baguette 1, which is behind Bottle 2."
  )
  expect rows(tab) == before and tab.is_disabled("Undo")
  expect before[2] == "Box 3 Baguette 1 37.5% 1 200 × 200 at 250, 250 200 × 150 at 250, 300"

  tab.click("In front of Baguette 1")
  expect tab.texts(css(".neighbors small")) == ["in front, as a guess", "in front, as a guess"]
  tab.click("Behind Box 3")
  expect rows(tab)[1] == "Bottle 2 Box 3 50.0% 2 100 × 300 at 200, 100 100 × 300 at 200, 100"
}

test "a statement can be taken back from either object after the two have parted" {
  (name, button) = each(("Baguette 1", "Behind Bottle 2"), ("Bottle 2", "In front of Baguette 1"))
  var labels = crossed()
  labels.reshape(2, rectangle(700, 100, 800, 400))
  tab = open_with(labels)
  choose(tab, name)
  tab.click(button)
  expect rows(tab)[0].starts_with("Baguette 1 0.0%")
}

test "pointing at an object puts the selected one behind it" {
  var labels = crossed()
  labels.forget_order(1, 2)
  tab = open_with(labels)
  choose(tab, "Bottle 2")
  tab.click("Behind what I click")
  click_at(tab, [(700, 50)])
  expect tab.is_visible("Nothing is outlined there yet.")
  click_at(tab, [(250, 250)])
  expect rows(tab)[1].starts_with("Bottle 2 Baguette 1 33.3%")
}

test "pointing at the object itself, or at one that's behind it, is refused" {
  tab = open_with(crossed())
  choose(tab, "Bottle 2")
  for point in [(250, 150), (400, 250)] {
    tab.click("Behind what I click")
    click_at(tab, [point])
  }

  expect tab.is_visible("That would put Bottle 2 behind itself.")
  expect tab.is_visible(
    "That would put Bottle 2 behind itself. Baguette 1 is already behind Bottle 2."
  )
  expect rows(tab) == crossed_rows
}
