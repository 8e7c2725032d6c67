// The list of keys and gestures.
import widgets/dialog
import widgets/shortcuts
import ../state/commands
import ./parts { DialogTitle }

pub view Help(on.close) {
  <dialog.Dialog class="roomy" aria-label="Keys and tips" on.close={on.close()}>
    <DialogTitle on.close={on.close()}>"Keys and tips"</DialogTitle>
    <p>
      "To zoom, pinch, or hold Ctrl and turn the wheel. To pan, use the wheel, the middle button or two fingers, or the arrow keys while nothing is selected. "
      "If an object is mostly hidden, copy the outline of one that's in plain view, and drag it into place."
    </p>
    <div class="columns">
      <div><h3>"Anywhere"</h3><shortcuts.Sheet commands={commands.general}/></div>
      <div><h3>"Classes"</h3><shortcuts.Sheet commands={commands.classes}/></div>
      <div><h3>"On the picture"</h3><shortcuts.Sheet commands={commands.on_picture}/></div>
    </div>
  </dialog.Dialog>
}
