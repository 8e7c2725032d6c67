// Comparing the labels with what the page knows that it drew.
import ../rules/marking
import ../scenes/stocking { SceneNumber }
import ./shown
import ./work

// Keeping the scene's number means that going on to another doesn't give its answer away.
var checked_scene: SceneNumber? = none

pub live is_open = @checked_scene == work.scene_number
pub live answer = work.scene.answer()

pub live marks: marking.Marks? = if @is_open {
  marking.mark(work.labels, shown.flagged, @answer)
} else {
  none
}

pub fn toggle() {
  @checked_scene = if @is_open { none } else { work.scene_number }
}
