import ../rules/geometry { scene_size }
import ../rules/outline { Outline }
import ../rules/sketches { Doodle, rectangle, sketch }

expect run_lengths(Mask(), scene_size) == RunLengths { size: [600, 960], counts: [576_000] }
expect run_lengths(sketch("#. ##"), scene_size).counts == [0, 2, 599, 1, 575_398]
expect run_lengths(rectangle(958, 0, 960, 600).fill(), scene_size).counts == [574_800, 1200]

// The positions of the pixels that are in.
pub fn decoded(runs: RunLengths) -> List<Int> {
  var inside = List<Int>(), position = 0
  for at, count in runs.counts {
    if at % 2 == 1 { inside += List.filled_by(count, offset => position + offset) }
    position += count
  }

  inside
}

type Few = Int where 1 <= it <= 12

test "run lengths give back each pixel of a picture of any shape" (
  doodle: Doodle,
  width: Few,
  height: Few,
) {
  size = Dimensions { width, height }
  corners = doodle.corners.map(((x, y)) => size.nearest(F64(x), F64(y)))
  pixels = Outline { corners }.fill()
  runs = run_lengths(pixels, size)
  expect runs.size == [height, width] and runs.counts.sum() == width * height
  expect decoded(runs)
    == List.filled_by(width * height, at => at).filter(at => pixels.has(at / height, at % height))
}
