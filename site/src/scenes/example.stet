// The first scene, which is arranged by hand, and starts out partly labelled to show the idea.
import ../rules/labels { Labels, Object }
import ../rules/product { BuiltIn }
import ./scene { Item, Scene }

pub fn first_scene() -> Scene {
  items = [
    Item { product: :box, hue: 12, x: 215.0, y: 498.0, scale: 2.15 },
    Item { product: :carton, hue: 207, x: 640.0, y: 498.0, scale: 2.15 },
    Item { product: :bag, hue: 282, x: 785.0, y: 505.0, scale: 2.0, degrees: -5.0 },
    Item { product: :baguette, hue: 0, x: 430.0, y: 512.0, scale: 1.95, degrees: -24.0 },
    Item { product: :bottle, hue: 150, x: 420.0, y: 522.0, scale: 2.15 },
    Item { product: :jar, hue: 345, x: 680.0, y: 526.0, scale: 1.9 },
    Item { product: :apple, hue: 1, x: 105.0, y: 528.0, scale: 1.9 },
  ]
  Scene { hue: 200, shelves: [538], items: items.map(item => item.settled()) }
}

pub fn first_labels() -> Labels {
  label_three() catch _ { panic("the example keeps the rules") }
}

// Whether the outlines, classes and statements are just the sample's. The objects' numbers and the
// order that things were said in don't matter.
pub fn is_sample(labels: Labels) -> Bool {
  sample = first_labels()
  labels.objects.size == sample.objects.size
    and Set.of(labels.objects.values()) == Set.of(sample.objects.values())
    and statements(labels) == statements(sample)
}

fn statements(labels: Labels) -> Set<(Object, Object)> {
  Set.of(labels.order.links.map(link => (labels.objects[link.back], labels.objects[link.front])))
}

fn label_three() -> Labels {
  var labels = Labels()
  bottle = labels.add(traced(:bottle))
  baguette = labels.add(traced(:baguette))
  box = labels.add(traced(:box))
  labels.put_behind(baguette, bottle)
  labels.put_behind(box, baguette)
  labels
}

fn traced(product: BuiltIn) -> Object {
  items = first_scene().items
  item = items.first_where(it => it.product == product) else panic("it's in the first scene")
  Object { outline: item.outline(), product }
}
