import ./sketches { sketch }

test "removing a mask can cut another in two" {
  var bar = sketch("###### ######")
  bar.remove(sketch("..##.. #..##. ######"))
  expect bar == sketch("##..## .##..#")
  expect bar.area() == 7
}

test "a tight box reaches the farthest pixel on each side" {
  expect sketch("..... ...#. ..... .#..# ..#..").bounds()
    == Bounds { left: 1, top: 1, right: 5, bottom: 5 }
}

test "an empty mask has no area and no box" {
  expect Mask().area() == 0 and Mask().bounds() is none
}

test "masks of different heights meet only in the rows that both have" {
  (short, tall) = (sketch("##"), sketch(".## .## .##"))
  expect short.shared_with(tall) == sketch(".#") and tall.shared_with(short) == sketch(".#")
  var top = copy short, rest = copy tall
  top.remove(tall)
  rest.remove(short)
  expect top == sketch("#") and rest == sketch("..# .## .##")
}
