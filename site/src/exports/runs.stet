// A mask as COCO's uncompressed run lengths.
import ../rules/geometry { Bounds, Dimensions }
import ../rules/mask { Mask }
import ../rules/survey { stays_inside }

pub data RunLengths { size: List<Int>, counts: List<Int> }

// COCO goes down each column in turn, and counts the pixels that are out, then in, then out again.
pub spec fn gives_back(runs: RunLengths, pixels: Mask, size: Dimensions) -> Bool {
  (width, height) = (Int(size.width), Int(size.height))
  runs.size == [height, width]
    and runs.counts.all(count => count >= 0)
    and runs.counts.sum() == width * height
    and every x in 0..width {
      every y in 0..height { is_in(runs.counts, x * height + y) == pixels.has(x, y) }
    }
}

// Whether a position falls in the second run, or the fourth, and so on.
pub spec fn is_in(counts: [Int], position: Int) -> Bool {
  if counts.is_empty() { return false }
  earlier = counts[..counts.size - 1]
  if position < earlier.sum() { return is_in(earlier, position) }
  position < counts.sum() and counts.size % 2 == 0
}

pub fn run_lengths(pixels: Mask, size: Dimensions) -> RunLengths {
  proved require stays_inside(pixels, size)
  claim gives_back(result, pixels, size)

  (width, height) = (Int(size.width), Int(size.height))
  var counts = List<Int>(), counted = 0
  box = pixels.bounds() else Bounds { left: 0, top: 0, right: 0, bottom: 0 }
  for x in box.left..box.right {
    invariant is_counted_to(x * height, counts, counted, pixels, size)

    for y in box.top..box.bottom {
      invariant is_counted_to(x * height + y, counts, counted, pixels, size)

      if not pixels.has(x, y) { continue }
      position = x * height + y
      add_pixel(edit counts, position - counted)
      counted = position + 1
    }
  }

  if counted < width * height { counts.push(width * height - counted) }
  RunLengths { size: [height, width], counts }
}

// Adds `gap` pixels that are out, and then one that's in.
fn add_pixel(edit counts: List<Int>, gap: Int) {
  proved require gap >= 0 and counts.size % 2 == 0 and counts.all(count => count >= 0)
  spec added = (old counts).sum() + gap
  claim counts.size % 2 == 0 and counts.all(count => count >= 0) and counts.sum() == added + 1
  claim every position: Int {
    is_in(counts, position) == (position == added or is_in(old counts, position))
  }

  if counts.is_empty() or gap > 0 {
    counts.push(gap)
    counts.push(1)
  } else {
    counts[counts.size - 1] += 1
  }
}

spec fn is_counted_to(
  end: Int,
  counts: [Int],
  counted: Int,
  pixels: Mask,
  size: Dimensions,
) -> Bool {
  (width, height) = (Int(size.width), Int(size.height))
  counts.size % 2 == 0
    and counts.all(count => count >= 0)
    and counts.sum() == counted
    and counted <= end
    and every x in 0..width {
      every y in 0..height {
        is_in(counts, x * height + y) == (x * height + y < end and pixels.has(x, y))
      }
    }
}
