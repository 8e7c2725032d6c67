// The shapes and figures that the page shows. A change to one object affects only the few that it
// covers, so the rest are taken over from an earlier answer. It's proved that this can't matter.
import ./labels { Labels, Object }
import ./measures { Measured, measure }
import ./order { Id }
import ./outline { Outline }
import ./survey { Shape }

// `cover` has the outlines in front that are near enough to hide any of it.
pub type Layer { pub readonly shape: Shape, pub readonly figures: Measured, cover: List<Outline> }
  claim @figures.describes(@shape) and is_cut_from(@shape, @figures.outline, @cover)

spec fn is_cut_from(shape: Shape, outline: Outline, cover: [Outline]) -> Bool {
  every x: Int, y: Int {
    shape.whole.has(x, y) == outline.encloses(x, y)
      and shape.visible.has(x, y)
        == (outline.encloses(x, y) and not cover.any(other => other.encloses(x, y)))
  }
}

pub type Layers = List<Frozen<Layer>>

// Gives a layer for each object, from front to back. `earlier` may be of any labels at all.
pub fn of(labels: Labels, earlier: Layers) -> Layers {
  claim result.map(layer => layer.shape.id) == labels.order.front_to_back
  claim every layer in result {
    layer.shape.is_true_to(labels) and layer.is_of(labels.objects[layer.shape.id])
  }

  ids = labels.order.front_to_back
  extents = ids.map(id => labels.objects[id].outline.extent())
  var found: Layers = []
  for at, id in ids {
    near = List.filled_by(at, front => front).filter(front => extents[front].overlaps(extents[at]))
    in_front = near.map(front => found[front])
    cover = in_front.map(layer => layer.figures.outline)
    object = labels.objects[id]
    kept = earlier.first_where(it => it.shape.id == id and it.is_of(object) and it.cover == cover)
    found.push(kept else Frozen.of(Layer(labels, id, in_front)))
  }

  found
}

fn Layer.is_of(self, object: Object) -> Bool {
  @figures.outline == object.outline and @figures.product == object.product
}

fn Layer.new(labels: Labels, id: Id, in_front: Layers) -> Layer {
  whole = labels.objects[id].outline.fill()
  var visible = whole
  for layer in in_front { visible.remove(layer.shape.whole) }
  shape = Shape { id, whole, visible }
  Layer { shape, figures: measure(labels, shape), cover: in_front.map(it => it.figures.outline) }
}
