import test_tabs { css }
import ../rules/labels { Labels }
import ../scenes/stocking
import ../steps { open_with }

test "the page paints the true outlines from back to front, as the PNG does" with test_tabs {
  answer = stocking.stock(18).answer()
  tab = open_with(Labels(), scene: 18)
  expect tab.count(css("#stage .item")) == answer.objects.size
  for at, id in answer.order.front_to_back.reversed() {
    expect tab.attribute(css("#stage .item:nth-of-type({at + 1})"), "clip-path")
      == "url(#item-0-{at})"
    expect tab.attribute(css("#item-0-{at} path"), "d")
      == paths.of_outline(answer.objects[id].outline)
  }
}
