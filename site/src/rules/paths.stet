// Shapes in the notation of SVG's paths, which a canvas reads too.
import ./borders
import ./geometry { Bounds, Point }
import ./mask { Mask }
import ./measures { Measured }
import ./outline { Outline }

pub fn through(points: [Point]) -> Text {
  "M" + points.map(point => "{point.x} {point.y}").join("L")
}

pub fn of_outline(outline: Outline) -> Text { through(outline.corners) + "Z" }

pub fn of_mask(pixels: Mask, is_coarse: Bool = false) -> Text {
  borders.rings(pixels).map(ring => of_ring(ring, is_coarse)).join("")
}

pub fn of_visible(object: Measured, is_coarse: Bool = false) -> Text {
  object.pieces.flat_map(piece => piece.rings.map(ring => of_ring(ring, is_coarse))).join("")
}

// A slanting border has a step at every pixel, which is slow to draw. From far enough away that
// the steps can't be seen, a coarse one strays this many pixels from them at most.
const coarse_slack = 1.5

fn of_ring(ring: Outline, is_coarse: Bool) -> Text {
  if not is_coarse { return of_outline(ring) }
  var kept: List<Point> = [ring.corners[0]]
  straighten(ring.corners, edit kept)
  through(kept) + "Z"
}

// Adds the points after the first that a line can't do without, by Douglas and Peucker's method.
fn straighten(points: [Point], edit kept: List<Point>) {
  (from, to) = (points[0], points[points.size - 1])
  var farthest = 0, most = coarse_slack
  for at, point in points {
    gap = distance_to_side(point, from, to)
    if gap > most { (farthest, most) = (at, gap) }
  }

  if farthest == 0 { return kept.push(to) }
  straighten(points[..farthest + 1], edit kept)
  straighten(points[farthest..], edit kept)
}

fn distance_to_side(point: Point, from: Point, to: Point) -> F64 {
  (x, y) = (F64(point.x - from.x), F64(point.y - from.y))
  (dx, dy) = (F64(to.x - from.x), F64(to.y - from.y))
  along = ((x * dx + y * dy) / max(1.0, dx * dx + dy * dy)).clamp(0.0, 1.0)
  (across, down) = (x - along * dx, y - along * dy)
  (across * across + down * down).sqrt()
}

pub fn of_box(box: Bounds) -> Text { "M{box.left} {box.top}H{box.right}V{box.bottom}H{box.left}Z" }
