import test_tabs { BrowserTab, css }
import ../rules/labels { Labels, Object }
import ../rules/paths
import ../rules/review { review_of }
import ../rules/sketches { rectangle }
import ../scenes/stocking
import ../steps { choose, crossed, open_with }

with test_tabs

fn standing_out(tab: BrowserTab, among: Labels) -> List<Id> {
  among.objects.keys().filter(id => tab.count(css(".object[data-id='{id}']:not(.faded)")) == 1)
}

fn item_at(place: Int, part: Str) -> Text { css(".second-look li:nth-child({place}) {part}") }

test "pointing at a question in scene 30 leaves just its pair and their overlap" {
  set_time_limit(180s)
  answer = stocking.stock(30).answer()
  first = review_of(answer).guesses[0]
  tab = open_with(answer, scene: 30)
  expect tab.count(css(".guess")) == 38
  tab.hover(item_at(1, "p"))
  expect standing_out(tab, answer) == [first.link.back, first.link.front].sorted()
  expect tab.attribute(css(".guess"), "d") == paths.of_mask(first.pixels)
  expect tab.texts(css(".tag:not(.faded)"))[..2].sorted() == tab.texts(item_at(1, ".name")).sorted()

  tab.hover(css("h1"))
  expect tab.count(css(".guess")) == 38 and tab.count(css(".faded, .dimmed")) == 0
}

// Second look lists the duplicates 2 and 3, the order of 4 and 1, and that 4 has no class.
fn unsettled() -> Labels {
  var labels = crossed()
  _ = labels.add(copy labels.objects[2])
  _ = labels.add(Object { outline: rectangle(400, 250, 450, 350) })
  labels
}

test "focusing a button does the same for each kind of item, even past a resting pointer" {
  set_time_limit(180s)
  tab = open_with(unsettled())
  tab.hover(item_at(2, "p"))
  expected: List<(Text, List<Id>, Int)> = [
    ("Keep both", [2, 3], 0),
    ("Yes, behind", [1, 4], 1),
    ("Name it", [4], 0),
  ]
  for (button, ids, amber) in expected {
    tab.focus(button)
    expect standing_out(tab, unsettled()) == ids and tab.count(css(".guess")) == amber
  }

  tab.focus("Export")
  expect tab.count(css(".faded")) == 0 and tab.count(css(".guess")) == 1
}

test "nothing is left standing out by a button that has gone, even after Undo" {
  set_time_limit(180s)
  tab = open_with(unsettled())
  tab.press_in(each("Keep both", "Merge", "Yes, behind", "Name it"), "enter")
  expect tab.count(css(".faded")) == 0
  tab.press("ctrl+z")
  expect tab.count(css(".faded")) == 0 and tab.count(css(".guess")) == 1
}

test "the selected object fades like the rest, and so do objects that are pulled apart" {
  set_time_limit(180s)
  tab = open_with(unsettled())
  choose(tab, "Baguette 1")
  tab.focus("Keep both")
  expect tab.count(css(".hidden-part.faded")) == 1 and tab.count(css(".handle:not(.faded)")) == 0
  tab.click("Pulled apart")
  tab.focus("Name it")
  expect tab.texts(css(".exhibit:not(.faded) .caption text:first-child")) == ["Object 4"]
}
