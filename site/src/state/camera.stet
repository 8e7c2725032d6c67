// Zooming and panning the open picture, and finding where on it the pointer is.
import extra/gestures { Motion }
import extra/zoomable/zoom { Zoom }
import ../rules/geometry { Point }
import ../rules/viewport { Viewport, frame_height, frame_width }
import ./work

const margin = 60.0

var framing = Zoom()

live framed = Viewport { size: work.size, zoom: @framing }

pub live scale = @framing.scale
pub live closest = viewport.closest(work.size)

// The frame's units across one of the picture's pixels, before any zoom.
pub live fit = viewport.fit(work.size)

// The picture's pixels across one of the frame's units, as it's zoomed now.
pub live unit = @framed.unit()

const narrow_screen = "(width < 40rem)"

var is_narrow = Window.matches_media(narrow_screen)

task watch_screen {
  loop {
    await Window.wait_for(["resize"])
    @is_narrow = Window.matches_media(narrow_screen)
  }
}

// The picture's pixels across one of a tag's or a handle's. On a phone they'd shrink with the
// frame.
pub live marker_scale = if @is_narrow { 1.9 * @unit } else { @unit }

// Whether the pixels are too small to tell apart, which a scene's never are.
pub live is_far = @unit >= 2.0

pub live middle = {
  (x, y) = @framed.place_at(0.5, 0.5)
  work.size.nearest(x, y)
}

pub live view_box = {
  (left, top) = @framed.place_at(0.0, 0.0)
  "{left} {top} {frame_width * @unit} {frame_height * @unit}"
}

// The corner that's nearest to the pointer, and the pixel that it's on, which may be outside the
// picture. They differ by a lot where the pixels are large.
pub data Spot { corner: Point, x: Int, y: Int }

pub fn spot_under(event: PointerEvent) -> Spot {
  (x, y) = @framed.place_at(event.x / event.width, event.y / event.height)
  Spot {
    corner: work.size.nearest(x, y),
    x: x.floor().to_int_clamped(-1, work.size.width),
    y: y.floor().to_int_clamped(-1, work.size.height),
  }
}

// How near a press has to be to hit a corner, in the picture's pixels.
pub fn reach(event: PointerEvent) -> F64 {
  on_screen = if event.touch { 16.0 } else { 9.0 }
  on_screen * frame_width * @unit / event.width
}

pub fn follow(motion: Motion, event: PointerEvent) {
  @framing = @framed.followed(motion, event.width, event.height)
}

pub fn shows(point: Point) -> Bool {
  work.size.holds(point) and @framed.past_edges(point, 0.0) == (0.0, 0.0)
}

// Pans just far enough to show a point, and a little of what's round it.
pub fn bring_into_frame(point: Point) {
  (dx, dy) = @framed.past_edges(point, margin)
  pan_by(dx, dy)
}

pub fn pan_by(dx: F64, dy: F64) { move_frame(dx, dy, 1.0) }

pub fn zoom_by(factor: F64) { move_frame(0.0, 0.0, factor) }

// Distances are in the frame's units.
fn move_frame(dx: F64, dy: F64, factor: F64) {
  motion = Motion { x: frame_width / 2.0, y: frame_height / 2.0, dx: -dx, dy: -dy, scale: factor }
  @framing = @framed.followed(motion, frame_width, frame_height)
}

pub fn show_all() { @framing = Zoom() }
