// Which part of the picture is in its frame.
import extra/gestures { Motion }
import extra/zoomable/zoom { Extent, Zoom, drawn_at, point_at }
import ../rules/geometry { Point, scene_size }
import ../scenes/scene { height, width }

pub const closest = 8.0
const margin = 60.0

var framing = Zoom()

pub live scale = @framing.scale

pub live middle = scene_size.nearest(@framing.x * F64(width), @framing.y * F64(height))

pub live view_box = {
  (across, down) = (F64(width) / @scale, F64(height) / @scale)
  "{@framing.x * F64(width) - across / 2.0} {@framing.y * F64(height) - down / 2.0} {across} {down}"
}

// The picture fills its frame when it isn't zoomed.
fn filled(pixels: F64) -> Extent { Extent(pixels, pixels) }

pub fn point_under(event: PointerEvent) -> Point {
  x = point_at(event.x, @framing.x, @scale, filled(event.width))
  y = point_at(event.y, @framing.y, @scale, filled(event.height))
  scene_size.nearest(x * F64(width), y * F64(height))
}

// How near a press has to be to hit a corner, in the picture's pixels.
pub fn reach(event: PointerEvent) -> F64 {
  on_screen = if event.touch { 16.0 } else { 9.0 }
  on_screen * F64(width) / (event.width * @scale)
}

pub fn follow(motion: Motion, event: PointerEvent) {
  @framing.follow(motion, filled(event.width), filled(event.height), closest)
}

pub fn shows(point: Point) -> Bool { past_edges(point, 0.0) == (0.0, 0.0) }

// Pans just far enough to show a point, and a little of what's round it.
pub fn bring_into_frame(point: Point) {
  (dx, dy) = past_edges(point, margin)
  pan_by(dx, dy)
}

// How far the frame would have to go for a point to be `inset` inside it.
fn past_edges(point: Point, inset: F64) -> (F64, F64) {
  (past_edge(point.x, @framing.x, width, inset), past_edge(point.y, @framing.y, height, inset))
}

fn past_edge(place: Int, center: F64, size: Int, inset: F64) -> F64 {
  drawn = drawn_at(F64(place) / F64(size), center, @scale, filled(F64(size))).round()
  drawn - drawn.clamp(inset, F64(size) - inset)
}

pub fn pan_by(dx: F64, dy: F64) { move_frame(dx, dy, 1.0) }

pub fn zoom_by(factor: F64) { move_frame(0.0, 0.0, factor) }

// Distances are as if the frame were `width` by `height` on the screen.
fn move_frame(dx: F64, dy: F64, factor: F64) {
  (across, down) = (F64(width), F64(height))
  motion = Motion { x: across / 2.0, y: down / 2.0, dx: -dx, dy: -dy, scale: factor }
  @framing.follow(motion, filled(across), filled(down), closest)
}

pub fn show_all() { @framing = Zoom() }
