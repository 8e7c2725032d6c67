// Changing the selected outline. A drag is only a preview until it's dropped, so it's one step to
// undo, and there's nothing to put right if it's interrupted.
import widgets/toasts
import ../rules/geometry { Point }
import ../rules/grips { Grip, Handle }
import ../rules/order { Id }
import ../rules/outline { Outline }
import ./camera { Spot }
import ./editor
import ./work

// A side needs this many of the frame's units for a handle, and two pixels to have a middle.
const shortest_side = 40.0

data Drag { id: Id, original: Outline, grip: Grip, from: Point, to: Point }

var drag: Drag? = none

live saved_outline = editor.selected.map(id => work.labels.objects[id].outline)

// A drag lapses if its outline changes under it, as by Undo or in another tab.
pub live preview: (Id, Outline)? = match @drag {
  some(held) if editor.selected == held.id and @saved_outline == held.original =>
    (held.id, grips.dragged(held.original, held.grip, held.from, held.to, work.size))
  else => none
}

pub live is_dragging = @preview is not none

// These are both what's drawn and what can be pressed.
pub live handles: List<Handle> = match (@preview, @saved_outline) {
  (some((_, outline)), _) | (none, some(outline)) if editor.tool == :select =>
    grips.handles(outline, max(2.0, shortest_side * camera.unit))
  else => []
}

pub fn handle_near(point: Point, reach: F64) -> Grip? {
  nearest = try @handles.min_by(handle => handle.place.distance_to(point))
  if nearest.place.distance_to(point) <= reach { nearest.grip } else { none }
}

// Returns false if there's nothing to take hold of there.
pub fn grab(spot: Spot, reach: F64) -> Bool {
  id = editor.selected else return false
  original = work.labels.objects[id].outline
  grip = handle_near(spot.corner, reach) else Grip.body
  if grip == :body and not original.fill().has(spot.x, spot.y) { return false }
  @drag = Drag { id, original, grip, from: spot.corner, to: spot.corner }
  true
}

pub fn pull_to(point: Point) {
  if edit @drag is some(held) { held.to = point }
}

pub fn drop() {
  if @preview is some((id, outline)) { editor.reshape(id, outline) }
  cancel()
}

pub fn cancel() { @drag = none }

pub live picked_place: Point? = @handles.first_where(handle => is_picked(handle))?.place

pub fn is_picked(handle: Handle) -> Bool {
  handle.grip is :corner(at) and editor.picked_corner == at
}

// `step` is 1 for the next corner, and -1 for the one before.
pub fn pick_next(step: Int) {
  editor.pick_corner(if editor.picked_corner is some(at) { at + step } else { min(step, 0) })
  show_picked()
}

// Moves the picked corner, or else the whole outline.
pub fn nudge(id: Id, dx: Int, dy: Int) {
  original = work.labels.objects[id].outline
  at = editor.picked_corner else return editor.reshape(id, original.moved(dx, dy, work.size))
  from = original.corners[at]
  editor.reshape(
    id,
    grips.dragged(original, :corner(at), from, from.moved(dx, dy, work.size), work.size),
  )
  show_picked()
}

pub fn add_corner_after_picked(id: Id) {
  at = editor.picked_corner else return
  original = work.labels.objects[id].outline
  middle = grips.middle_of_side(original, at)
  editor.reshape(id, grips.dragged(original, :side(at), middle, middle, work.size))
  editor.pick_corner(at + 1)
  show_picked()
}

fn show_picked() {
  if @picked_place is some(place) { camera.bring_into_frame(place) }
}

pub fn remove_corner(at: Size) {
  id = editor.selected else return
  match grips.without_corner(work.labels.objects[id].outline, at) {
    some(outline) => editor.reshape(id, outline)
    none => toasts.show(editor.too_few_corners, kind: :warning)
  }

  show_picked()
}
