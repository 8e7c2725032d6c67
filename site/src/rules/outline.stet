// The polygon that's drawn round an object, and the pixels that it encloses.
import ./geometry { Bounds, Point, X, height, width }
import ./mask { Mask }
import ./row { Row, Span }

pub const fewest_corners = 3

pub data Outline { corners: List<Point> } where corners.size >= fewest_corners

// The side that runs from this corner to the next.
pub fn Outline.side(self, corner: Int) -> (Point, Point) {
  (@corners[corner], @corners[(corner + 1) % @corners.size])
}

// The pixels whose centers are inside. Where an outline crosses itself, a pixel is inside if an odd
// number of sides pass to its left. A center that's exactly on a side belongs to the shape on its
// right, so two outlines that share a side never share a pixel.
pub fn Outline.fill(self) -> Mask {
  var crossings = List.filled(height, List<X>())
  for corner in 0..@corners.size {
    (from, to) = @side(corner)
    (upper, lower) = if from.y < to.y { (from, to) } else { (to, from) }
    for y in upper.y..lower.y { crossings[y].push(first_pixel_past(upper, lower, y)) }
  }

  Mask { rows: crossings.map(between_pairs) }
}

// The first pixel of row `y` whose center is on the side, or to its right. Everything is doubled,
// so that the half pixels are whole numbers.
fn first_pixel_past(upper: Point, lower: Point, y: Int) -> X {
  (across, down) = (lower.x - upper.x, lower.y - upper.y)
  upper.x + ((2 * (y - upper.y) + 1) * across - down).ceil_div(2 * down)
}

fn between_pairs(crossings: [X]) -> Row {
  var inside = Row()
  if crossings.is_empty() { return inside }
  sorted = crossings.sorted()
  for at in 1..sorted.size by 2 {
    if sorted[at - 1] < sorted[at] { inside.append(Span { from: sorted[at - 1], to: sorted[at] }) }
  }

  inside
}

// The box round the corners. At a sharp tip it can be larger than the tight box of the pixels.
pub fn Outline.extent(self) -> Bounds {
  (xs, ys) = (@corners.map(it => it.x).sorted(), @corners.map(it => it.y).sorted())
  Bounds { left: xs[0], top: ys[0], right: xs[xs.size - 1], bottom: ys[ys.size - 1] }
}

// Slides the outline as far as the picture's edges allow.
pub fn Outline.moved(self, dx: Int, dy: Int) -> Outline {
  box = @extent()
  across = dx.clamp(-box.left, width - box.right)
  down = dy.clamp(-box.top, height - box.bottom)
  Outline { corners: @corners.map(corner => Point { x: corner.x + across, y: corner.y + down }) }
}
