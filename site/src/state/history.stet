// Changes to the open picture's labels, which can be undone.
import extra/undo { History }
import ../rules/labels { Labels }
import ./saving
import ./work

var steps = History<Labels>()

pub live can_undo = @steps.can_undo()
pub live can_redo = @steps.can_redo()

// Otherwise Undo would put one picture's labels on another, or erase another tab's work.
task start_afresh {
  restart on work.picture, saving.outside_changes

  @steps.clear()
}

// Makes a change as one step. A failure changes nothing.
pub fn change<R: Owned, E>(make_change: fn(edit Labels) -> R fails E) -> R fails E {
  var changed = copy work.labels
  outcome = make_change(edit changed)
  if changed != work.labels {
    @steps.record(work.labels)
    saving.save(work.picture, changed)
  }

  outcome
}

pub fn undo() {
  var earlier = copy work.labels
  if @steps.undo(edit earlier) { saving.save(work.picture, earlier) }
}

pub fn redo() {
  var later = copy work.labels
  if @steps.redo(edit later) { saving.save(work.picture, later) }
}
