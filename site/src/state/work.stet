// The scene that's open, and every scene's labels, which are saved in the browser.
import json { Json }
import storage
import ../rules/labels { Labels }
import ../scenes/example
import ../scenes/stocking { SceneNumber }

data Saved { scenes: Map<SceneNumber, Labels> }
Saved is Json

live store = storage.slot("labels", first_visit())
live last_opened = storage.slot("scene", 1)

// Each tab has its own scene, and a new one starts where the last left off.
pub var scene_number: SceneNumber = SceneNumber.of(@last_opened.value) else 1

pub live scene = stocking.stock(@scene_number)
pub live labels = @store.value.scenes.get(@scene_number) else Labels()

fn first_visit() -> Saved {
  var saved = Saved { scenes: Map() }
  saved.scenes[1] = example.first_labels()
  saved
}

pub fn open(number: SceneNumber) {
  @scene_number = number
  @last_opened.set(number)
}

pub fn objects_in(number: SceneNumber) -> Int {
  @store.value.scenes.get(number)?.objects.size else 0
}
