// The tool in hand, the object that's selected, and the changes that can be made.
import widgets/toasts
import ../rules/geometry { Point }
import ../rules/labels { Object }
import ../rules/order { Id }
import ../rules/outline { Outline, fewest_corners }
import ../rules/product { Product }
import ../scenes/stocking { SceneNumber }
import ./camera
import ./shown
import ./work

// With `behind`, the next click says what the selected object lies behind.
pub type Tool = select | outline | behind

// The ways of looking at a scene.
pub table Lens | label: Str {
  picture      | "Picture"
  masks        | "Visible parts"
  apart        | "Pulled apart"
}

pub const too_few_corners = "An outline needs at least three corners."

var wanted_tool = Tool.select
pub var lens = Lens.picture

// The corners of an outline that isn't closed yet.
pub var draft: List<Point> = []

var chosen: Id? = none

// The chosen object may have gone since, by Undo or in another tab.
pub live selected: Id? = if @chosen is some(id) and work.labels.objects.has(id) { id } else { none }

pub live tool: Tool = if @wanted_tool == :behind and @selected is none {
  :select
} else {
  @wanted_tool
}

pub live can_finish = @draft.size >= fewest_corners

pub fn use_tool(next: Tool) {
  if next != @wanted_tool { @draft = [] }
  @wanted_tool = next
  if next != :select { @lens = :picture }
  if next == :outline {
    @chosen = none
    Window.focus("stage")
  }
}

// A half-drawn outline is kept, so that a glance at the other views costs nothing.
pub fn look_through(next: Lens) { @lens = next }

pub fn select(id: Id?) {
  use_tool(:select)
  @chosen = id
}

// Selects what's visible at a point. Doing it again goes on to what's behind that.
pub fn select_at(point: Point) {
  here = shown.objects_at(point)
  if here.is_empty() { return select(none) }
  next = if @selected is some(id) and here.find(id) is some(at) { at + 1 } else { 0 }
  select(here[next % here.size])
}

pub fn open_scene(number: SceneNumber) {
  if number == work.scene_number { return }
  select(none)
  camera.show_all()
  work.open(number)
}

// A corner that's within `gap` of the last one is left out.
pub fn add_corner(point: Point, gap: F64 = 0.0) {
  if @tool != :outline or (@draft.last() is some(last) and last.distance_to(point) <= gap) {
    return
  }

  @draft.push(point)
}

pub fn keep_corners(count: Size) { @draft.truncate(min(count, @draft.size)) }

pub fn finish_outline() {
  if not @can_finish { return toasts.show(too_few_corners, kind: :warning) }

  add(Object { outline: Outline { corners: @draft } })
}

fn add(object: Object) {
  id = work.change(labels => labels.add(object)) catch _ { return warn_of_empty_outline() }
  select(id)
}

pub fn reshape(id: Id, outline: Outline) {
  work.change(labels => labels.reshape(id, outline)) catch _ { warn_of_empty_outline() }
}

fn warn_of_empty_outline() {
  toasts.show("That outline has nothing inside it.", kind: :warning)
}

// A shelf has many of the same thing, and a copy of one in plain view gives a hidden one its shape.
pub fn add_copy(id: Id) {
  original = work.labels.objects[id]
  add(Object { ..original, outline: original.outline.moved(24, -12) })
}

pub fn remove(id: Id) { work.change(labels => labels.remove(id)) }

pub fn classify(id: Id, product: Product) { work.change(labels => labels.classify(id, product)) }

pub fn keep_both(one: Id, other: Id) { work.change(labels => labels.mark_distinct(one, other)) }

pub live can_undo = work.can_undo or not @draft.is_empty()

// While an outline is being drawn, this takes back its last corner.
pub fn undo() {
  if @draft.pop() is none { work.undo() }
}
