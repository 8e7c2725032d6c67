// What a mouse, a pen or fingers do on the picture.
import extra/gestures
import ../rules/geometry { Point }
import ../rules/grips { Grip }
import ./camera { Spot }
import ./editor
import ./ordering
import ./reshaping
import ./work

const middle_button = 1

// A press is `undecided` until it moves. A trace remembers how many corners there were before it.
type Gesture = idle | undecided(start: Spot) | panning | reshaping | tracing(corners_before: Size)

var pointers = gestures.Pointers()
var taps = gestures.Taps()
var gesture = Gesture.idle
var last_tapped: Grip? = none
var aim: Point? = none

// Where the next corner would go, which is never out of sight.
pub live cursor: Point? = if @aim is some(point) and camera.shows(point) { point } else { none }

pub fn press(event: PointerEvent) {
  // Ctrl and a click opens a menu on a Mac, and the page never hears that press end.
  if event.button > middle_button or event.ctrl { return }
  editor.pick_corner(none)
  @pointers.press(event)
  if @pointers.count() == 1 and event.button != middle_button {
    @gesture = :undecided(camera.spot_under(event))
  } else {
    abandon()
    @gesture = :panning
  }
}

pub fn move(event: PointerEvent) {
  here = camera.spot_under(event).corner
  @aim = here
  motion = @pointers.move(event) else return
  if @gesture is :undecided(start) { begin_drag(start, camera.reach(event)) }
  match @gesture {
    :panning => camera.follow(motion, event)
    :reshaping => reshaping.pull_to(here)
    :tracing(_) => editor.add_corner(here, gap: 1.5 * camera.reach(event))
    :idle | :undecided(_) => {}
  }
}

fn begin_drag(start: Spot, reach: F64) {
  if editor.tool == :outline {
    @gesture = :tracing(editor.draft.size)
    editor.add_corner(start.corner)
  } else if editor.tool == :select and reshaping.grab(start, reach) {
    @gesture = :reshaping
  } else {
    @gesture = :panning
  }
}

pub fn lift(event: PointerEvent) {
  @pointers.lift(event)
  if @pointers.count() > 0 { return }
  match replace(edit @gesture, :idle) {
    :undecided(start) => tap(start, camera.reach(event), @taps.is_double(event))
    :tracing(_) => if closes_draft(camera.spot_under(event).corner, 2.0 * camera.reach(event)) {
      editor.finish_outline()
    }
    :reshaping => reshaping.drop()
    :idle | :panning => {}
  }
}

fn tap(spot: Spot, reach: F64, is_double: Bool) {
  point = spot.corner
  handle = reshaping.handle_near(point, reach)
  is_same_handle = replace(edit @last_tapped, handle) == handle
  match (editor.tool, handle) {
    (:outline, _) if closes_draft(point, reach) or repeats_corner(point, reach / 3.0) =>
      editor.finish_outline()
    (:outline, _) => editor.add_corner(point)
    (:behind, _) => ordering.put_behind_object_at(spot)
    (:select, some(:corner(at))) => if is_double and is_same_handle { reshaping.remove_corner(at) }
    (:select, some(_)) => {}
    // The second half of a double click mustn't undo what the first half selected.
    (:select, none) => if not is_double { editor.select_at(spot) }
  }
}

fn closes_draft(point: Point, reach: F64) -> Bool {
  editor.can_finish and editor.draft[0].distance_to(point) <= reach
}

fn repeats_corner(point: Point, reach: F64) -> Bool {
  editor.can_finish and editor.draft[editor.draft.size - 1].distance_to(point) <= reach
}

pub fn cancel(event: PointerEvent) {
  @pointers.cancel(event)
  abandon()
}

// Takes back what an interrupted drag had done so far.
fn abandon() {
  reshaping.cancel()
  if replace(edit @gesture, :idle) is :tracing(corners_before) {
    editor.keep_corners(corners_before)
  }
}

pub fn leave() { @aim = none }

pub fn nudge_cursor(dx: Int, dy: Int) {
  to = (@cursor else camera.middle).moved(dx, dy, work.size)
  @aim = to
  camera.bring_into_frame(to)
}

// The wheel is left to scroll the page while the whole picture shows.
pub fn turn_wheel(event: PointerEvent) {
  if camera.scale == 1.0 and not (event.ctrl or event.meta) { return }
  event.prevent_default()
  camera.follow(gestures.wheel(event), event)
}
