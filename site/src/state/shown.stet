// What follows from the labels, as they would be if the drag that's under way were dropped.
import ../rules/labels { Labels }
import ../rules/layers { Layer, Layers }
import ../rules/order { Id }
import ../rules/review { Review }
import ./camera { Spot }
import ./reshaping
import ./work

live labels = with_preview(work.labels)

fn with_preview(take saved: Labels) -> Labels {
  (id, outline) = reshaping.preview else return saved

  // An outline that's been dragged flat is refused when it's dropped, so it shows as it was.
  saved.reshape(id, outline) catch _ {}
  saved
}

// This only saves work.
var remembered: Layers = []

live saved_layers = layers.of(work.labels, @remembered)

task remember {
  restart on @saved_layers

  @remembered = @saved_layers
}

live shown_layers = layers.of(@labels, @saved_layers)

// These run from front to back.
pub live objects = @shown_layers.map(layer => layer.figures)

// This waits for the drop, so that questions don't come and go during a drag, or slow it down.
pub live flagged = {
  saved = work.labels
  Review(saved, layers.of(saved, @saved_layers).map(layer => layer.shape))
}

// The objects that have this pixel, from front to back.
pub fn objects_at(spot: Spot) -> List<Id> {
  @shown_layers.filter(layer => layer.shape.whole.has(spot.x, spot.y)).map(layer => layer.shape.id)
}

pub fn layer_of(id: Id) -> Frozen<Layer>? { @shown_layers.first_where(it => it.shape.id == id) }

// The objects that overlap this one, or that it has been ordered against. Without those, a
// statement about two objects that are apart could never be taken back.
pub fn neighbors_of(id: Id) -> List<Id> {
  own = layer_of(id) else return []
  said = work.labels.order
  var found = List<Id>()
  for layer in @shown_layers {
    other = layer.shape
    if other.id == id { continue }
    is_ordered = said.says(id, other.id) or said.says(other.id, id)
    if is_ordered or own.shape.whole.shared_area(other.whole) > 0 { found.push(other.id) }
  }

  found.sorted()
}
