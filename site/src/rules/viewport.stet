// Which part of a picture is in the frame. The frame has a scene's shape whatever is in it, and is
// measured in units of its own, which are a scene's pixels when it isn't zoomed.
import extra/gestures { Motion }
import extra/zoomable/zoom { Extent, Zoom }
import ./geometry { Dimensions, Point, scene_size }

pub const frame_width = F64(scene_size.width)
pub const frame_height = F64(scene_size.height)

// Any picture can be enlarged this many times, and until a pixel is this many units wide.
const closest_look = 8.0

// The units across one pixel when the whole picture just fits.
pub fn fit(size: Dimensions) -> F64 {
  min(frame_width / F64(size.width), frame_height / F64(size.height))
}

pub fn closest(size: Dimensions) -> F64 { max(closest_look, closest_look / fit(size)) }

pub data Viewport { size: Dimensions, zoom: Zoom = Zoom() }

// The picture's pixels across one unit.
pub fn Viewport.unit(self) -> F64 { 1.0 / (fit(@size) * @zoom.scale) }

// The place that's at these shares of the frame's width and height. It may be off the picture.
pub fn Viewport.place_at(self, across: F64, down: F64) -> (F64, F64) {
  (
    @zoom.x * F64(@size.width) + (across - 0.5) * frame_width * @unit(),
    @zoom.y * F64(@size.height) + (down - 0.5) * frame_height * @unit(),
  )
}

// How far the frame would have to go for a point to be `inset` inside it.
pub fn Viewport.past_edges(self, point: Point, inset: F64) -> (F64, F64) {
  (left, top) = @place_at(0.0, 0.0)
  (x, y) = (((F64(point.x) - left) / @unit()).round(), ((F64(point.y) - top) / @unit()).round())
  (x - x.clamp(inset, frame_width - inset), y - y.clamp(inset, frame_height - inset))
}

// The zoom after a motion, which was made on a frame of `width` by `height` on the screen.
pub fn Viewport.followed(self, motion: Motion, width: F64, height: F64) -> Zoom {
  across = Extent(width, width * (F64(@size.width) * fit(@size) / frame_width))
  down = Extent(height, height * (F64(@size.height) * fit(@size) / frame_height))
  var moved = @zoom
  moved.follow(motion, across, down, closest(@size))
  moved
}
