// Which part of the picture is in its frame.
import extra/gestures { Motion }
import extra/zoomable/zoom { Extent, Zoom, point_at }
import ../rules/geometry { Point, height, width }

pub const closest = 8.0

var framing = Zoom()

pub live scale = @framing.scale

pub live middle = Point.nearest(@framing.x * F64(width), @framing.y * F64(height))

pub live view_box = {
  (across, down) = (F64(width) / @scale, F64(height) / @scale)
  "{@framing.x * F64(width) - across / 2.0} {@framing.y * F64(height) - down / 2.0} {across} {down}"
}

// The picture fills its frame when it isn't zoomed.
fn filled(pixels: F64) -> Extent { Extent(pixels, pixels) }

pub fn point_under(event: PointerEvent) -> Point {
  x = point_at(event.x, @framing.x, @scale, filled(event.width))
  y = point_at(event.y, @framing.y, @scale, filled(event.height))
  Point.nearest(x * F64(width), y * F64(height))
}

// How near a press has to be to hit a corner, in the picture's pixels.
pub fn reach(event: PointerEvent) -> F64 {
  on_screen = if event.touch { 16.0 } else { 9.0 }
  on_screen * F64(width) / (event.width * @scale)
}

pub fn follow(motion: Motion, event: PointerEvent) {
  @framing.follow(motion, filled(event.width), filled(event.height), closest)
}

pub fn zoom_by(factor: F64) {
  (across, down) = (F64(width), F64(height))
  motion = Motion { x: across / 2.0, y: down / 2.0, scale: factor }
  @framing.follow(motion, filled(across), filled(down), closest)
}

pub fn show_all() { @framing = Zoom() }
