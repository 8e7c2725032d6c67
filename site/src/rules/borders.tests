import ./sketches { polygon, rectangle, sketch, speckles }

expect rings(Mask()).is_empty()
expect rings(rectangle(0, 0, 960, 600).fill()) == [rectangle(0, 0, 960, 600)]

test "a hole gets a ring of its own, which runs the other way" {
  hole = polygon([(2, 1), (1, 1), (1, 2), (2, 2)])
  expect rings(sketch("### #.# ###")) == [rectangle(0, 0, 3, 3), hole]
}

test "filling the rings gives back the mask" (bits: u64) {
  shape = speckles(bits)
  filled = rings(shape).map(ring => ring.fill())
  for y in 0..9 {
    for x in 0..9 {
      expect shape.has(x, y) == (filled.count(it => it.has(x, y)) % 2 == 1)
    }
  }
}
