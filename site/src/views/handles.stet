// The corners of the outline that's being worked on.
import ../state/editor
import ../state/pointer
import ./paths

pub view Draft() {
  live points = if pointer.cursor is some(next) { editor.draft + [next] } else { editor.draft }

  if not editor.draft.is_empty() {
    <path class="casing" d={paths.through(@points)}/>
    <path class="draft" d={paths.through(@points)}/>
  }
  for at, corner in editor.draft key at {
    <circle
      class="corner"
      class.closes={at == 0 and editor.can_finish}
      cx={corner.x}
      cy={corner.y}
      r={if at == 0 { 7.0 } else { 4.0 }}
    />
  }
}
