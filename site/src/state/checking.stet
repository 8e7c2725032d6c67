// Comparing the labels with what the page knows that it drew.
import ../pictures { Picture }
import ../rules/labels { Labels }
import ../rules/marking
import ./shown
import ./work

// Keeping the scene means that going on to another doesn't give its answer away.
var checked_scene: Picture? = none

pub live is_open = @checked_scene == work.picture
pub live answer = work.scene?.answer() else Labels()

pub live marks: marking.Marks? = if @is_open {
  marking.mark(work.labels, shown.flagged, @answer)
} else {
  none
}

pub fn toggle() {
  @checked_scene = if @is_open { none } else { work.picture }
}
