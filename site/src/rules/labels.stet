// All that a labeller has said about one picture.
import json { Json }
import ./order { Id, Link, Order }
import ./outline { Outline }
import ./product { Product }

// `outline` goes round the whole object, including what's hidden.
pub data Object { outline: Outline, product: Product? = none }

pub data EnclosesNothing {}

pub type Labels {
  pub readonly objects: Map<Id, Object>,
  pub readonly order: Order,
  // Pairs that look like duplicates, but that someone has checked.
  distinct: List<(Id, Id)>,
  next_id: Id,
}
  // allow(slow-guard): This is tested as labels are loaded, and a scene has a few dozen objects.
  claim every id, _ in @objects { id < @next_id and @order.front_to_back.has(id) }
  claim every id in @order.front_to_back { @objects.has(id) }

pub Labels is Json

pub fn Labels.new() -> Labels {
  Labels { objects: Map(), order: Order(), distinct: [], next_id: 1 }
}

// What the page calls an object, such as "Can 3".
pub fn Labels.name(self, id: Id) -> Text {
  label = @objects.get(id)?.product?.label else "Object"
  "{label} {id}"
}

pub fn Labels.add(edit self, object: Object) -> Id {
  if object.outline.fill().area() == 0 { fail EnclosesNothing {} }
  id = @next_id
  @order.add(id)
  @objects[id] = object
  @next_id += 1
  id
}

pub fn Labels.remove(edit self, id: Id) {
  @order.remove(id)
  @objects.retain((other, _) => other != id)
  @reopen_pairs(id)
}

pub fn Labels.reshape(edit self, id: Id, outline: Outline) {
  if outline == @objects[id].outline { return }
  if outline.fill().area() == 0 { fail EnclosesNothing {} }
  @objects[id].outline = outline
  @reopen_pairs(id)
}

pub fn Labels.classify(edit self, id: Id, product: Product) { @objects[id].product = product }

pub fn Labels.put_behind(edit self, back: Id, front: Id) {
  require @objects.has(back) and @objects.has(front)

  @order.put_behind(back, front)
}

// Says that `back` lies behind `front`, in place of whatever was said of the two before.
pub fn Labels.reorder(edit self, back: Id, front: Id) {
  require @objects.has(back) and @objects.has(front)
  claim if fails { identical(self, old self) } else { @order.says(back, front) }

  var changed = @order
  if changed.says(front, back) { changed.forget(back, front) }
  changed.put_behind(back, front)
  @order = changed
}

pub fn Labels.forget_order(edit self, one: Id, other: Id) { @order.forget(one, other) }

pub fn Labels.are_distinct(self, one: Id, other: Id) -> Bool {
  @distinct.has((min(one, other), max(one, other)))
}

pub fn Labels.mark_distinct(edit self, one: Id, other: Id) {
  if not @are_distinct(one, other) { @distinct.push((min(one, other), max(one, other))) }
}

// A pair was checked as its outlines were then, so the check doesn't outlast a change to either.
fn Labels.reopen_pairs(edit self, id: Id) {
  @distinct.retain(pair => pair.0 != id and pair.1 != id)
}
