// What a mouse, a pen or fingers do on the picture.
import extra/gestures
import ./camera

var pointers = gestures.Pointers()

pub fn press(event: PointerEvent) { @pointers.press(event) }

pub fn move(event: PointerEvent) {
  if @pointers.move(event) is some(motion) { camera.follow(motion, event) }
}

pub fn lift(event: PointerEvent) { @pointers.lift(event) }

pub fn cancel(event: PointerEvent) { @pointers.cancel(event) }

// The wheel is left to scroll the page while the whole picture shows.
pub fn turn_wheel(event: PointerEvent) {
  if camera.scale == 1.0 and not (event.ctrl or event.meta) { return }
  event.prevent_default()
  camera.follow(gestures.wheel(event), event)
}
