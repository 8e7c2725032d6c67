// The scene that's open, and every scene's labels, which are saved in the browser.
import json { Json }
import storage
import extra/undo { History }
import ../rules/labels { Labels }
import ../scenes/example
import ../scenes/stocking { SceneNumber }

data Saved { scenes: Map<SceneNumber, Labels> }
Saved is Json

var history = History<Labels>()

// The history is dropped when another tab saves, or Undo would erase that tab's work.
live store = storage.slot("labels", first_visit(), on.outside_change: @history.clear())
live last_opened = storage.slot("scene", 1)

// Each tab has its own scene, and a new one starts where the last left off.
pub var scene_number: SceneNumber = SceneNumber.of(@last_opened.value) else 1

pub live scene = stocking.stock(@scene_number)
pub live labels = labels_of(@scene_number)

pub live labelled_scenes =
  @store.value.scenes.keys().filter(number => labels_of(number).objects.size > 0).sorted()

pub live is_unreadable = @store.is_unreadable
pub live can_undo = @history.can_undo()
pub live can_redo = @history.can_redo()

fn first_visit() -> Saved {
  var saved = Saved { scenes: Map() }
  saved.scenes[1] = example.first_labels()
  saved
}

pub fn open(number: SceneNumber) {
  @scene_number = number
  @history.clear()
  @last_opened.set(number)
}

pub fn labels_of(number: SceneNumber) -> Labels { @store.value.scenes.get(number) else Labels() }

// Changes the open scene's labels, as one step that can be undone. A failure changes nothing.
pub fn change<R: Owned, E>(make_change: fn(edit Labels) -> R fails E) -> R fails E {
  var changed = copy @labels
  outcome = make_change(edit changed)
  if changed != @labels {
    @history.record(@labels)
    save(changed)
  }

  outcome
}

pub fn undo() {
  var earlier = copy @labels
  if @history.undo(edit earlier) { save(earlier) }
}

pub fn redo() {
  var later = copy @labels
  if @history.redo(edit later) { save(later) }
}

fn save(changed: Labels) {
  number = @scene_number
  @store.change(saved => saved.scenes[number] = changed)
}
