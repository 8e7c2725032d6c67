import random
import ./sketches { sketch, speckles }

expect split(Mask()).is_empty()
expect split(sketch("##.# #..#")) == [sketch("## #."), sketch("...# ...#")]
expect split(sketch("# . #")).size == 2

test "arms that join lower down, and pixels that meet at a corner, are one piece" {
  expect split(sketch(each("#.#.# #.#.# #####", "#.. .#. ..#", "..# .#. #.."))).size == 1
}

test "pixels that miss each other's corners by one are two pieces" {
  expect split(sketch(each("#.. ..#", "..# #..", "##... ...##", "...## ##..."))).size == 2
}

test "each pixel is in one piece, and its neighbors are in the same one" (bits: u64) {
  whole = speckles(bits)
  pieces = split(whole)
  for at in 0..64 {
    (x, y) = (at % 8, at / 8)
    expect pieces.count(it => it.has(x, y)) == Int(whole.has(x, y))
    piece = pieces.first_where(it => it.has(x, y)) else continue
    for (dx, dy) in [(1, 0), (-1, 1), (0, 1), (1, 1)] {
      expect piece.has(x + dx, y + dy) == whole.has(x + dx, y + dy)
    }
  }
}

// The pixels of `bits` that can be reached from its first, spreading by one pixel at a time.
fn first_patch(bits: u64) -> u64 {
  var patch = bits & (0 -% bits)
  for _ in 0..64 {
    wider = patch | ((patch & 0x7f7f_7f7f_7f7f_7f7f) << 1) | ((patch & 0xfefe_fefe_fefe_fefe) >> 1)
    patch = (wider | (wider <<% 8) | (wider >> 8)) & bits
  }

  patch
}

// Dense speckles are nearly always one piece, so these are thinned out.
test "the pieces are those found by spreading from pixel to pixel" (seed: u32) {
  var rng = random.new(seed), left: u64 = 0
  for _ in 0..20 { left |= u64(1) << rng.below(64) }
  for piece in split(speckles(left)) {
    patch = first_patch(left)
    expect piece == speckles(patch)
    left ^= patch
  }

  expect left == 0
}
