// The polygon that's drawn round an object, and the pixels that it encloses.
import ./geometry { Bounds, Dimensions, Point, X }
import ./mask { Mask }
import ./row { Row, Span }

part proofs/outline

pub const fewest_corners = 3

pub data Outline { corners: List<Point> } where corners.size >= fewest_corners

// The side that runs from this corner to the next.
pub fn Outline.side(self, corner: Int) -> (Point, Point) {
  (@corners[corner], @corners[(corner + 1) % @corners.size])
}

// Whether a pixel's center is inside. Where an outline crosses itself, a pixel is inside if an odd
// number of sides pass to its left. A center that's exactly on a side belongs to the shape on its
// right, so two outlines that share a side never share a pixel.
pub spec fn Outline.encloses(self, x: Int, y: Int) -> Bool {
  opaque

  @sides_to_left(@corners.size, x, y) % 2 == 1
}

spec fn Outline.sides_to_left(self, sides: Int, x: Int, y: Int) -> Int {
  require 0 <= sides <= @corners.size

  range_list(0, sides)
    .count(at => passes_to_left(@corners[at], @corners[(at + 1) % @corners.size], x, y))
}

spec fn passes_to_left(from: Point, to: Point, x: Int, y: Int) -> Bool {
  (from.y <= y < to.y and is_past(from, to, x, y))
    or (to.y <= y < from.y and is_past(to, from, x, y))
}

// Whether a pixel's center is on the line through two points, or to its right.
spec fn is_past(upper: Point, lower: Point, x: Int, y: Int) -> Bool {
  opaque

  (2 * (x - upper.x) + 1) * (lower.y - upper.y) >= (2 * (y - upper.y) + 1) * (lower.x - upper.x)
}

pub fn Outline.fill(self) -> Mask {
  claim every x: Int, y: Int { result.has(x, y) == @encloses(x, y) }
  claim never panics

  bottom = @extent().bottom
  var crossings = List.filled(bottom, List<X>())
  for corner in 0..@corners.size {
    invariant every y in 0..bottom {
      every x: Int { up_to(x, crossings[y]) == @sides_to_left(corner, x, y) }
    }

    // An outline that began above a row is above it again after an even number of crossings.
    invariant every y in 0..bottom {
      (crossings[y].size % 2 == 0)
        == ((@corners[0].y <= y) == (@corners[corner % @corners.size].y <= y))
    }

    (from, to) = @side(corner)
    add_side(edit crossings, from, to)
  }

  Mask { rows: crossings.map(between_pairs) }
}

fn add_side(edit crossings: List<List<X>>, from: Point, to: Point) {
  proved require from.y <= crossings.size and to.y <= crossings.size
  claim crossings.size == (old crossings).size
  claim every y in 0..crossings.size { gains_side(from, to, y, (old crossings)[y], crossings[y]) }

  (upper, lower) = if from.y < to.y { (from, to) } else { (to, from) }
  for y in upper.y..lower.y { crossings[y].push(first_pixel_past(upper, lower, y)) }
}

// The first pixel of row `y` whose center is on the side, or to its right. Everything is doubled,
// so that the half pixels are whole numbers.
fn first_pixel_past(upper: Point, lower: Point, y: Int) -> X {
  proved require upper.y <= y < lower.y
  claim every x: Int { (result <= x) == is_past(upper, lower, x, y) }

  (across, down) = (lower.x - upper.x, lower.y - upper.y)
  upper.x + ((2 * (y - upper.y) + 1) * across - down).ceil_div(2 * down)
}

fn between_pairs(crossings: [X]) -> Row {
  claim if crossings.size % 2 == 0 {
    every x: Int { result.has(x) == (up_to(x, crossings) % 2 == 1) }
  }

  var inside = Row()
  if crossings.is_empty() { return inside }
  sorted = crossings.sorted()
  for pair in 0..sorted.size / 2 {
    invariant if inside.spans.last() is some(last) { pair > 0 and last.to <= sorted[2 * pair - 1] }
    invariant every x: Int {
      inside.has(x) == (up_to(x, sorted) % 2 == 1 and up_to(x, sorted) < 2 * pair)
    }

    (from, to) = (sorted[2 * pair], sorted[2 * pair + 1])
    prove every x: Int { (from <= x < to) == (up_to(x, sorted) == 2 * pair + 1) } by {
      counts_a_prefix(sorted, x, 2 * pair)
      counts_a_prefix(sorted, x, 2 * pair + 1)
    }

    if from < to { inside.append(Span { from, to }) }
  }

  inside
}

// The box round the corners. At a sharp tip it can be larger than the tight box of the pixels.
pub fn Outline.extent(self) -> Bounds {
  claim every corner in @corners {
    result.left <= corner.x <= result.right and result.top <= corner.y <= result.bottom
  }

  claim every x: Int, y: Int {
    if @encloses(x, y) { result.has(x, y) }
  }

  (xs, ys) = (@corners.map(it => it.x).sorted(), @corners.map(it => it.y).sorted())
  box = Bounds { left: xs[0], top: ys[0], right: xs[xs.size - 1], bottom: ys[ys.size - 1] }

  prove every x: Int, y: Int {
    if not box.has(x, y) { not @encloses(x, y) }
  } by {
    sides_cancel_outside(self, box, @corners.size, x, y)
  }

  box
}

pub fn Outline.fits(self, size: Dimensions) -> Bool { @corners.all(corner => size.holds(corner)) }

// Slides the outline as far as the picture's edges allow.
pub fn Outline.moved(self, dx: Int, dy: Int, size: Dimensions) -> Outline {
  require @fits(size)
  claim result.fits(size)

  box = @extent()
  across = dx.clamp(-box.left, size.width - box.right)
  down = dy.clamp(-box.top, size.height - box.bottom)
  Outline { corners: @corners.map(corner => Point { x: corner.x + across, y: corner.y + down }) }
}
