// The picture with its labels.
import ../state/camera
import ../state/commands
import ../state/editor
import ../state/pointer
import ../state/spotlight
import ../state/work
import ./apart { PulledApart }
import ./backdrop { Backdrop }
import ./cutout { Hatching }
import ./handles { Draft, Handles }
import ./overlay { Overlay }

pub view Stage() {
  <div
    class="frame"
    data-tool={editor.tool.name}
    data-lens={editor.lens.name}
    style.--marker-scale={camera.marker_scale}
  >
    <svg
      id="stage"
      viewBox={camera.view_box}
      role="application"
      tabindex="0"
      aria-label={match work.picture {
        :scene(number) => "Scene {number}, a shelf of goods"
        :photo(photo) => "Your photo {photo.name}"
      }}
      on.pointerdown={pointer.press(event)}
      on.pointermove={pointer.move(event)}
      on.pointerup={pointer.lift(event)}
      on.pointercancel={pointer.cancel(event)}
      on.pointerleave={pointer.leave()}
      on.keydown={commands.press(event, commands.on_picture)}
      on.wheel={pointer.turn_wheel(event)}
    >
      <defs><Hatching/></defs>
      <g class="backdrop" class.dimmed={spotlight.is_on}><Backdrop/></g>
      <Overlay/>
      <Draft/>
      <Handles/>
    </svg>
    if editor.lens == :apart { <PulledApart/> }
  </div>
}
