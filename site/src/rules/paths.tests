import ./sketches { polygon, rectangle }

test "a coarse border has its real corners, and none of its steps" {
  expect of_mask(rectangle(10, 10, 50, 90).fill(), true) == "M10 10L50 10L50 90L10 90Z"
  slanted = polygon([(0, 0), (900, 300), (200, 2000)]).fill()
  expect of_mask(slanted).split('L').list().size > 1000
  expect of_mask(slanted, true).split('L').list().size <= 6
}

data Scrawl { corners: List<(u8, u8)> } where 3 <= corners.size <= 8

test "a coarse border stays close to every step" (scrawl: Scrawl) {
  for ring in borders.rings(polygon(scrawl.corners.map(((x, y)) => (Int(x), Int(y)))).fill()) {
    var kept: List<Point> = [ring.corners[0]]
    straighten(ring.corners, edit kept)
    for corner in ring.corners {
      expect List
        .filled_by(kept.size - 1, at => distance_to_side(corner, kept[at], kept[at + 1]))
        .any(gap => gap <= 1.5)
    }
  }
}
