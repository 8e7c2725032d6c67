// The corners of the outline that's being worked on.
import ../rules/paths
import ../state/editor
import ../state/pointer
import ../state/reshaping
import ../state/spotlight

pub view Draft() {
  live points = if editor.is_drawing and pointer.cursor is some(next) {
    editor.draft + [next]
  } else {
    editor.draft
  }

  if not editor.draft.is_empty() {
    <path class="casing" d={paths.through(@points)}/>
    <path class="draft" d={paths.through(@points)}/>
  }
  if editor.tool != :outline { return }
  if pointer.cursor is some(next) { <circle class="ring" cx={next.x} cy={next.y} r="6"/> }
  for at, corner in editor.draft key at {
    <circle
      class="corner"
      class.closes={at == 0 and editor.can_finish}
      cx={corner.x}
      cy={corner.y}
      r={if at == 0 { 7.0 } else { 4.0 }}
    />
  }
}

pub view Handles() {
  live is_faded = editor.selected is some(id) and spotlight.fades(id)

  // With the position as the key, no element is replaced while a finger is on it.
  for at, handle in reshaping.handles key at {
    is_corner = handle.grip is :corner(_)
    <circle
      class={if is_corner { "handle corner" } else { "handle middle" }}
      class.picked={reshaping.is_picked(handle)}
      class.faded={@is_faded}
      cx={handle.place.x}
      cy={handle.place.y}
      r={if reshaping.is_picked(handle) { 7.0 } else if is_corner { 4.5 } else { 3.5 }}
    />
  }
}
