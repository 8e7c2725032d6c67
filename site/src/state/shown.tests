import math { tau }
import test_tabs { open_tab }
import ../rules/geometry { Dimensions }
import ../rules/labels { Object }
import ../rules/outline { Outline }
import ../samples/samples
import ../steps { add_photos, choose, hold_and_move, rows, selected, stage, store_labels }

// Sixty ovals of 24 corners, each about 520 by 680, in six rows of ten that overlap their
// neighbors.
fn crowd() -> Labels {
  var crowded = Labels(Dimensions { width: 4000, height: 3000 })
  for at in 0..60 {
    (x, y) = (F64(300 + at % 10 * 375), F64(360 + at / 10 * 455))
    corners = List.filled_by(24, step => {
      angle = tau * F64(step) / 24.0
      crowded.size.nearest(x + 260.0 * angle.cos(), y + 340.0 * angle.sin())
    })

    _ = crowded.add(Object { outline: Outline { corners }, product: :can })
  }

  crowded
}

// `stet profile` of this test shows where a drag's time goes.
test "an object can be dragged among 60 on a large photo" with test_tabs {
  set_time_limit(240s)
  tab = open_tab("/")
  add_photos(tab, [("aisle.png", samples.aisle)])
  store_labels(tab, 1001, crowd())
  tab.reload()
  before = rows(tab)
  expect before.size == 60
  choose(tab, "Can 25")
  tab.point_at(stage(), 1800.0, 1270.0)
  expect selected(tab) == ["Can 25"]
  hold_and_move(tab, List.filled_by(21, step => (1800 + 30 * step, 1270 + 10 * step)))
  during = rows(tab)
  expect during != before and during[24].contains("520 × 680 at 2140, 1130")
  tab.pointer_up()
  expect rows(tab) == during
  tab.press("left")
  expect rows(tab)[24].contains("520 × 680 at 2139, 1130")
}
