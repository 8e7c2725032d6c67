// What a scene has until it's first changed. That's the sample, unless the page's first version
// saved labels in this browser. It kept every scene's in one slot, which is now only read.
import json { Json }
import storage
import ../rules/labels { Labels }
import ../scenes/example
import ../scenes/stocking { SceneNumber }

data Saved { scenes: Map<SceneNumber, Labels> }
Saved is Json

live slot = storage.slot("labels", first_visit())

pub live is_unreadable = @slot.is_unreadable

pub fn labels_of(number: SceneNumber) -> Labels { @slot.value.scenes.get(number) else Labels() }

fn first_visit() -> Saved {
  var saved = Saved { scenes: Map() }
  saved.scenes[1] = example.first_labels()
  saved
}
