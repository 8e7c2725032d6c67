// The shapes and figures that the page shows. A change to one object affects only the few that it
// covers, so the rest are taken over from an earlier answer. It's proved that this can't matter.
import ./geometry { Bounds }
import ./labels { Labels, Object }
import ./mask { Mask }
import ./measures { Measured, measure }
import ./order { Id }
import ./outline { Outline }
import ./survey { Shape }

// `cover` has the outlines in front that are near enough to hide any of it.
pub type Layer { pub readonly shape: Shape, pub readonly figures: Measured, cover: List<Outline> }
  claim @figures.describes(@shape) and is_cut_from(@shape, @figures.outline, @cover)

spec fn is_cut_from(shape: Shape, outline: Outline, cover: [Outline]) -> Bool {
  every x: Int, y: Int {
    shape.whole.has(x, y) == outline.encloses(x, y)
      and shape.visible.has(x, y)
        == (outline.encloses(x, y) and not cover.any(other => other.encloses(x, y)))
  }
}

pub type Layers = List<Frozen<Layer>>

// Gives a layer for each object, from front to back. `earlier` may be of any labels at all.
pub fn of(labels: Labels, earlier: Layers) -> Layers {
  claim result.map(layer => layer.shape.id) == labels.order.front_to_back
  claim every layer in result { layer.is_true_to(labels) }

  ids = labels.order.front_to_back
  extents = ids.map(id => labels.objects[id].outline.extent())
  var found: Layers = []
  for at, id in ids {
    invariant found.size == at
    invariant every done in 0..at {
      found[done].shape.id == ids[done] and found[done].is_true_to(labels)
    }

    in_front = near(found, extents, extents[at])
    layer = layer_for(labels, id, in_front, earlier)
    proof near_ones_are_enough(labels, found, in_front, layer)
    found.push(layer)
  }

  found
}

pub spec fn Layer.is_true_to(self, labels: Labels) -> Bool {
  @shape.is_true_to(labels)
    and labels.objects.get(@shape.id)
      == Object { outline: @figures.outline, product: @figures.product }
}

// Leaves out layers that can't reach into `box`.
fn near(all: Layers, extents: [Bounds], box: Bounds) -> Layers {
  proved require all.size <= extents.size
  claim every layer in result {
    any other in all { identical(layer, other) }
  }

  claim every at, layer in all {
    not extents[at].overlaps(box) or any other in result { identical(layer, other) }
  }

  var found: Layers = []
  for at, layer in all {
    if extents[at].overlaps(box) { found.push(layer) }
  }

  found
}

fn layer_for(labels: Labels, id: Id, in_front: Layers, earlier: Layers) -> Frozen<Layer> {
  proved require labels.objects.has(id)
  claim result.shape.id == id and result.cover == in_front.map(layer => layer.figures.outline)
  claim labels.objects[id]
    == Object { outline: result.figures.outline, product: result.figures.product }

  object = labels.objects[id]
  cover = in_front.map(layer => layer.figures.outline)
  for layer in earlier {
    if layer.shape.id == id
        and layer.figures.outline == object.outline
        and layer.figures.product == object.product
        and layer.cover == cover {
      return layer
    }
  }

  whole = object.outline.fill()
  shape = Shape { id, whole, visible: uncovered(whole, in_front) }
  Frozen.of(Layer { shape, figures: measure(labels, shape), cover })
}

fn uncovered(whole: Mask, in_front: Layers) -> Mask {
  claim every x: Int, y: Int {
    result.has(x, y)
      == (whole.has(x, y)
        and every at in 0..in_front.size { not in_front[at].figures.outline.encloses(x, y) })
  }

  var left = whole
  for layer in in_front { left.remove(layer.shape.whole) }

  left
}

// Being cut from the near layers in front is the same as being cut from all of them.
proof fn near_ones_are_enough(labels: Labels, before: Layers, in_front: Layers, layer: Layer) {
  spec ids = labels.order.front_to_back

  require before.size < ids.size and layer.shape.id == ids[before.size]
  require labels.objects.get(layer.shape.id)?.outline == layer.figures.outline
  require every at, other in before {
    labels.objects.get(ids[at])?.outline == other.figures.outline
  }

  require layer.cover == in_front.map(other => other.figures.outline)
  require every x: Int, y: Int {
    if layer.figures.outline.encloses(x, y) {
      in_front.any(it => it.figures.outline.encloses(x, y))
        == before.any(it => it.figures.outline.encloses(x, y))
    }
  }

  claim layer.shape.is_true_to(labels)
}
