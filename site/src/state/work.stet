// The scene that's open, and every scene's labels, which are saved in the browser.
import json { Json }
import storage
import extra/undo { History }
import ../rules/labels { Labels }
import ../scenes/example
import ../scenes/stocking { Clutter, SceneNumber }

data Saved { scenes: Map<SceneNumber, Labels> }
Saved is Json

var history = History<Labels>()

// Each scene is a record, since a slot can lose its last minute in a crash. The history is dropped
// when another tab saves, or Undo would erase that tab's work.
live store = storage.records<Labels>("scenes", on.outside_change: @history.clear())

// What a scene has until it has a record. Earlier versions of the page saved here, and this one
// only reads it.
live starting = storage.slot("labels", first_visit())

live last_opened = storage.slot("scene", 1)

// Each tab has its own scene, and a new one starts where the last left off.
pub var scene_number: SceneNumber = SceneNumber.of(@last_opened.value) else 1

pub live scene = stocking.stock(@scene_number)
pub live labels = labels_of(@scene_number)
pub live size = @labels.size

pub live labelled_scenes =
  Clutter.all.flat_map(it => it.scenes()).filter(number => labels_of(number).objects.size > 0)

pub live is_loading = @store.is_loading

pub live is_unreadable = not @store.all.has("{@scene_number}")
  and (@store.unreadable.has("{@scene_number}") or @store.is_unavailable or @starting.is_unreadable)

pub live can_undo = @history.can_undo()
pub live can_redo = @history.can_redo()

fn first_visit() -> Saved {
  var saved = Saved { scenes: Map() }
  saved.scenes[1] = example.first_labels()
  saved
}

pub fn open(number: SceneNumber) {
  @scene_number = number
  @history.clear()
  @last_opened.set(number)
}

pub fn labels_of(number: SceneNumber) -> Labels {
  if @store.unreadable.has("{number}") { return Labels() }
  @store.all.get("{number}") else @starting.value.scenes.get(number) else Labels()
}

// Changes the open scene's labels, as one step that can be undone. A failure changes nothing.
pub fn change<R: Owned, E>(make_change: fn(edit Labels) -> R fails E) -> R fails E {
  var changed = copy @labels
  outcome = make_change(edit changed)
  if changed != @labels {
    @history.record(@labels)
    save(changed)
  }

  outcome
}

pub fn undo() {
  var earlier = copy @labels
  if @history.undo(edit earlier) { save(earlier) }
}

pub fn redo() {
  var later = copy @labels
  if @history.redo(edit later) { save(later) }
}

fn save(changed: Labels) {
  key = "{@scene_number}"
  if not @store.all.has(key) { keep_unread(key) }
  @store.set(key, changed)
}

// Copies a record that's about to be replaced unread, so that someone could still mend it.
action keep_unread(key: Text) {
  overlap if running

  if await Storage.get_file("scenes/{key}") is :found(file) {
    _ = await Storage.set_file("unread/{key}", file)
  }
}
