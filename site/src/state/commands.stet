// The keyboard. These lists feed both the keys and the help, so the two can't disagree.
import widgets/shortcuts { Command, Keys }
import ../rules/product { Product, built_in }
import ./camera
import ./editor { Tool }
import ./history
import ./pointer
import ./reshaping

pub type Action =
  | use_tool(Tool)
  | classify(Product)
  | nudge(dx: Int, dy: Int)
  | zoom(F64)
  | pick_corner(step: Int)
  | add_corner
  | finish
  | back_out
  | add_copy
  | delete
  | undo
  | redo

fn command(id: Action, label: Str, keys: Keys) -> Command<Action> { Command { id, label, keys } }

pub const general: List<Command<Action>> = [
  command(:use_tool(:outline), "Outline an object", "o"),
  command(:use_tool(:behind), "Put it behind what I click", "b"),
  command(:add_copy, "Copy it", "c"),
  command(:delete, "Delete it, or a corner", "backspace"),
  command(:back_out, "Cancel, or select nothing", "escape"),
  command(:undo, "Undo", "mod+z"),
  command(:redo, "Redo", "mod+shift+z"),
  command(:zoom(2.0), "Zoom in", "plus"),
  command(:zoom(0.5), "Zoom out", "-"),
]

pub const classes: List<Command<Action>> =
  built_in.map(it => command(:classify(it), it.built_in_label, "{it.id()}"))

// These work only while the picture has the focus, since buttons and scrolling need the same keys.
pub const on_picture: List<Command<Action>> = [
  command(:pick_corner(1), "Pick the next corner", "n"),
  command(:pick_corner(-1), "Pick the previous corner", "p"),
  command(:add_corner, "Add a corner at the ring, or after the picked one", "space"),
  command(:finish, "Finish the outline", "enter"),
  command(:nudge(-1, 0), "Move left", "left"),
  command(:nudge(1, 0), "Move right", "right"),
  command(:nudge(0, -1), "Move up", "up"),
  command(:nudge(0, 1), "Move down", "down"),
  command(:nudge(-10, 0), "Move left by 10", "shift+left"),
  command(:nudge(10, 0), "Move right by 10", "shift+right"),
  command(:nudge(0, -10), "Move up by 10", "shift+up"),
  command(:nudge(0, 10), "Move down by 10", "shift+down"),
]

pub const anywhere: List<Command<Action>> =
  general + classes + [command(:delete, "Delete", "delete")]

var listener = shortcuts.Listener()

pub fn press(event: KeyEvent, commands: [Command<Action>]) {
  if @listener.press(event, commands) is some(chosen) { run(chosen) }
}

fn run(chosen: Action) {
  match (chosen, editor.selected) {
    (:use_tool(:behind) | :classify(_) | :add_copy, none) => {}
    (:use_tool(tool), _) => editor.use_tool(tool)
    (:classify(product), some(id)) => editor.classify(id, product)
    (:add_copy, some(id)) => editor.add_copy(id)
    (:delete, some(_)) if editor.picked_corner is some(at) => reshaping.remove_corner(at)
    (:delete, some(id)) => editor.remove(id)
    (:delete, none) => if editor.is_drawing { editor.undo() }
    (:nudge(dx, dy), some(id)) => reshaping.nudge(id, dx, dy)
    (:nudge(dx, dy), none) if editor.tool == :outline => pointer.nudge_cursor(dx, dy)
    (:nudge(dx, dy), none) => camera.pan_by(10.0 * F64(dx), 10.0 * F64(dy))
    (:pick_corner(step), _) => if editor.lens != :apart and not reshaping.handles.is_empty() {
      reshaping.pick_next(step)
    }
    (:add_corner, some(id)) => reshaping.add_corner_after_picked(id)
    (:add_corner, none) => if pointer.cursor is some(point) { editor.add_corner(point) }
    (:finish, _) => if editor.tool == :outline { editor.finish_outline() }
    (:back_out, _) => back_out()
    (:zoom(factor), _) => if editor.lens != :apart { zoom_by(factor) }
    (:undo, _) => editor.undo()
    (:redo, _) => history.redo()
  }
}

// This keeps sight of the place that's being worked on.
pub fn zoom_by(factor: F64) {
  place = if editor.tool == :outline { pointer.cursor } else { reshaping.picked_place }
  camera.zoom_by(factor)
  if place is some(point) { camera.bring_into_frame(point) }
}

fn back_out() {
  if reshaping.is_dragging {
    reshaping.cancel()
  } else if editor.picked_corner is not none {
    editor.pick_corner(none)
  } else if editor.tool != :select {
    editor.cancel_tool()
  } else {
    editor.select(none)
  }
}
