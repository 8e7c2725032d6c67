// The tool in hand, the object that's selected, and the changes that can be made.
import router
import widgets/toasts
import ../pictures { Picture }
import ../rules/geometry { Point }
import ../rules/labels { Object }
import ../rules/order { Id }
import ../rules/outline { Outline, fewest_corners }
import ../rules/product { Product }
import ./camera { Spot }
import ./history
import ./library
import ./shown
import ./work

// With `behind`, the next click says what the selected object lies behind.
pub type Tool = select | outline | behind

// The ways of looking at a picture.
pub table Lens | label: Str {
  picture      | "Picture"
  masks        | "Visible parts"
  apart        | "Pulled apart"
}

pub const too_few_corners = "An outline needs at least three corners."

var wanted_tool = Tool.select
pub var lens = Lens.picture

// The corners of each picture's outline that isn't closed yet, by its id. They're kept until it's
// finished or canceled, so that a look at another object, view or picture costs nothing.
var drafts = Map<Int, List<Point>>()

pub live draft: List<Point> = @drafts.get(work.picture.id()) else []

pub live unfinished =
  @drafts.keys().filter(id => not @drafts[id].is_empty() and not library.stored.has_lost(id))

task guard_drafts {
  run while not @unfinished.is_empty()

  await router.ask_before_leaving("Leave without finishing your outline?")
}

var chosen: Id? = none
var chosen_corner: Int? = none

// The chosen object may have gone since, by Undo or in another tab.
pub live selected: Id? = if @chosen is some(id) and work.labels.objects.has(id) { id } else { none }

// The corner of the selected outline that keys act on. Counting goes on round the outline.
pub live picked_corner: Size? = match (@selected, @chosen_corner) {
  (some(id), some(at)) => at.floor_mod(work.labels.objects[id].outline.corners.size)
  else => none
}

pub live tool: Tool = if @wanted_tool == :behind and @selected is none {
  :select
} else {
  @wanted_tool
}

pub live is_drawing = @tool == :outline and not @draft.is_empty()
pub live can_finish = @is_drawing and @draft.size >= fewest_corners

pub fn use_tool(next: Tool) {
  @wanted_tool = next
  @chosen_corner = none
  if next != :select { @lens = :picture }
  if next == :outline {
    @chosen = none
    Window.focus("stage")
  }
}

pub fn cancel_tool() {
  keep_corners(0)
  use_tool(:select)
}

pub fn look_through(next: Lens) {
  @lens = next
  @chosen_corner = none
}

pub fn select(id: Id?) {
  use_tool(:select)
  @chosen = id
}

pub fn pick_corner(at: Int?) { @chosen_corner = at }

// Selects what's visible at a spot. Doing it again goes on to what's behind that.
pub fn select_at(spot: Spot) {
  here = shown.objects_at(spot)
  if here.is_empty() { return select(none) }
  next = if @selected is some(id) and here.find(id) is some(at) { at + 1 } else { 0 }
  select(here[next % here.size])
}

pub fn open(picture: Picture) {
  if picture == work.picture { return }
  select(none)
  camera.show_all()
  work.open(picture)
}

// A corner that's within `gap` of the last one is left out, and so is one from a press that began
// on a larger picture.
pub fn add_corner(point: Point, gap: F64 = 0.0) {
  if @tool != :outline or not work.size.holds(point) { return }
  if @draft.last() is some(last) and last.distance_to(point) <= gap { return }
  @drafts.get_or_insert(work.picture.id(), []).push(point)
}

// Nothing else takes corners away, so an outline that's been put aside can't lose any.
pub fn keep_corners(count: Size) {
  if @is_drawing and count < @draft.size { @drafts[work.picture.id()].truncate(count) }
}

pub fn finish_outline() {
  if not @can_finish { return toasts.show(too_few_corners, kind: :warning) }

  add(Object { outline: Outline { corners: @draft } })
}

fn add(object: Object) {
  id = history.change(labels => labels.add(object)) catch _ { return warn_of_empty_outline() }
  keep_corners(0)  // If it was drawn, its corners are now used up.
  select(id)
}

pub fn reshape(id: Id, outline: Outline) {
  history.change(labels => labels.reshape(id, outline)) catch _ { warn_of_empty_outline() }
}

fn warn_of_empty_outline() {
  toasts.show("That outline has nothing inside it.", kind: :warning)
}

// A shelf has many of the same thing, and a copy of one in plain view gives a hidden one its shape.
pub fn add_copy(id: Id) {
  original = work.labels.objects[id]
  add(Object { ..original, outline: original.outline.moved(24, -12, work.size) })
}

pub fn remove(id: Id) { history.change(labels => labels.remove(id)) }

pub fn classify(id: Id, product: Product) { history.change(labels => labels.classify(id, product)) }

pub fn keep_both(one: Id, other: Id) { history.change(labels => labels.mark_distinct(one, other)) }

pub live can_undo = history.can_undo or @is_drawing

// While an outline is being drawn, this takes back its last corner.
pub fn undo() {
  if @is_drawing { keep_corners(@draft.size - 1) } else { history.undo() }
}
