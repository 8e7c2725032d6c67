// Places in a picture. Corners lie on the grid lines between pixels, so the pixel (x, y) is the
// square from (x, y) to (x + 1, y + 1).

pub const longest_side = 4096

pub type X = Int where 0 <= it <= longest_side
pub type Y = Int where 0 <= it <= longest_side

pub data Point { x: X, y: Y }

pub type Length = Int where 1 <= it <= longest_side

// The size of a picture, in its own pixels.
pub data Dimensions { width: Length, height: Length }

pub const scene_size = Dimensions { width: 960, height: 600 }

// Whether a corner is in the picture, or on its edge.
pub fn Dimensions.holds(self, point: Point) -> Bool { point.x <= @width and point.y <= @height }

// The point of the picture that's nearest to a place, which may be outside it.
pub fn Dimensions.nearest(self, x: F64, y: F64) -> Point {
  claim @holds(result)

  Point { x: x.round().to_int_clamped(0, @width), y: y.round().to_int_clamped(0, @height) }
}

// This stops at the picture's edges.
pub fn Point.moved(self, dx: Int, dy: Int, size: Dimensions) -> Point {
  claim size.holds(result)

  size.nearest(F64(@x + dx), F64(@y + dy))
}

pub fn Point.distance_to(self, other: Point) -> F64 { F64(@x - other.x).hypot(F64(@y - other.y)) }

// The pixels from `left` up to but not including `right`, and likewise from `top` to `bottom`.
pub data Bounds { left: X, top: Y, right: X, bottom: Y }

pub fn Bounds.width(self) -> Int { @right - @left }
pub fn Bounds.height(self) -> Int { @bottom - @top }

pub fn Bounds.has(self, x: Int, y: Int) -> Bool { @left <= x < @right and @top <= y < @bottom }

pub fn Bounds.overlaps(self, other: Bounds) -> Bool {
  @left < other.right and other.left < @right and @top < other.bottom and other.top < @bottom
}
