// The tools above the picture, and the hint below it.
import icons { Icon }
import extra/zoomable/buttons
import ../state/camera
import ../state/commands
import ../state/editor
import ../state/history

pub view Toolbar() {
  <div class="toolbar row">
    <div class="segmented" role="group" aria-label="Tool">
      <button aria-pressed={editor.tool == :select} on.click={editor.use_tool(:select)}>
        <Icon name={icons.mouse_pointer_2}/>"Select"
      </button>
      <button
        aria-pressed={editor.tool == :outline}
        data-tip="Outline an object"
        data-tip-keys="O"
        on.click={editor.use_tool(:outline)}
      >
        <Icon name={icons.pen_tool}/>"Outline"
      </button>
    </div>
    <button
      class="icon ghost"
      aria-label="Undo"
      data-tip="Undo"
      disabled={not editor.can_undo}
      on.click={editor.undo()}
    >
      <Icon name={icons.undo_2}/>
    </button>
    <button
      class="icon ghost"
      aria-label="Redo"
      data-tip="Redo"
      disabled={not history.can_redo}
      on.click={history.redo()}
    >
      <Icon name={icons.redo_2}/>
    </button>
    <div class="segmented lenses" role="group" aria-label="View">
      for lens in editor.Lens.all {
        <button aria-pressed={editor.lens == lens} on.click={editor.look_through(lens)}>
          {lens.label}
        </button>
      }
    </div>
  </div>
}

pub view Hint() {
  <div class="hint">
    <p class="muted" role="status">{hint()}</p>
    if editor.tool == :outline {
      <button
        class="small primary"
        disabled={not editor.can_finish}
        on.click={editor.finish_outline()}
      >
        "Finish"
      </button>
    }
    if editor.tool != :select {
      <button class="small" on.click={editor.cancel_tool()}>"Cancel"</button>
    }
    // On the picture, these would cover things that have to be outlined.
    <div class="zoom">
      <buttons.Buttons
        can_zoom_in={editor.lens != :apart and camera.scale < camera.closest}
        can_zoom_out={editor.lens != :apart and camera.scale > 1.0}
        on.zoom={commands.zoom_by(value)}
      />
    </div>
  </div>
}

fn hint() -> Text {
  match editor.lens {
    :picture => tool_hint()
    :masks => "Each pixel has one object's color at most. Select an object to see its tight boxes."
    :apart => "These run from front to back. Hatching marks what's hidden."
  }
}

fn tool_hint() -> Text {
  match editor.tool {
    :outline if editor.can_finish => "To finish, click the first corner or press Enter."
    :outline => "Click corner by corner, or drag to trace. Go round the hidden part too."
    :behind => "Click the object that stands in front of this one."
    :select if editor.picked_corner is not none =>
      "The arrows move this corner, Delete removes it, and Space adds one after it. Escape lets go."
    :select if editor.selected is not none => "Drag the outline or a corner. Drag a dark dot to add a corner, or double-click a corner to remove it."
    :select if not editor.draft.is_empty() => "Press Outline to go on with your unfinished outline."
    :select => "Click an outlined object to select it, and again for what's behind it."
  }
}
