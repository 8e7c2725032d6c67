import ./sketches { sketch, speckles }

expect split(Mask()).is_empty()
expect split(sketch("##.# #..#")) == [sketch("## #."), sketch("...# ...#")]
expect split(sketch("# . #")).size == 2

test "arms that join lower down, and pixels that meet at a corner, are one piece" {
  expect split(sketch(each("#.#.# #.#.# #####", "#.. .#. ..#", "..# .#. #.."))).size == 1
}

test "each pixel is in one piece, and its neighbors are in the same one" (bits: u64) {
  whole = speckles(bits)
  pieces = split(whole)
  for at in 0..64 {
    (x, y) = (at % 8, at / 8)
    expect pieces.count(it => it.has(x, y)) == Int(whole.has(x, y))
    piece = pieces.first_where(it => it.has(x, y)) else continue
    for (dx, dy) in [(1, 0), (-1, 1), (0, 1), (1, 1)] {
      expect piece.has(x + dx, y + dy) == whole.has(x + dx, y + dy)
    }
  }
}
