// Places in a picture. Corners lie on the grid lines between pixels, so the pixel (x, y) is the
// square from (x, y) to (x + 1, y + 1).

pub const width = 960
pub const height = 600

pub type X = Int where 0 <= it <= width
pub type Y = Int where 0 <= it <= height

// The pixels from `left` up to but not including `right`, and likewise from `top` to `bottom`.
pub data Bounds { left: X, top: Y, right: X, bottom: Y }

pub fn Bounds.width(self) -> Int { @right - @left }
pub fn Bounds.height(self) -> Int { @bottom - @top }

pub fn Bounds.has(self, x: Int, y: Int) -> Bool { @left <= x < @right and @top <= y < @bottom }
