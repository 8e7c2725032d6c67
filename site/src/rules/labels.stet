// All that a labeller has said about one picture.
import json { Json }
import ./classes { Classes, no_class_label }
import ./geometry { Dimensions, scene_size }
import ./order { Id, Link, Order, WouldLoop, is_merged, leads, passes_between }
import ./outline { Outline }
import ./product { Product }

// `outline` goes round the whole object, including what's hidden.
pub data Object { outline: Outline, product: Product? = none }

pub data EnclosesNothing {}

pub type Labels {
  pub readonly objects: Map<Id, Object>,
  pub readonly order: Order,
  // Pairs that look like duplicates, but that someone has checked.
  distinct: List<(Id, Id)>,
  next_id: Id,
  // Labels that were saved before there were photos are all of scenes.
  pub readonly size: Dimensions = scene_size,
}
  // allow(slow-guard): Only loading tests this, and it grows with just one picture's objects.
  claim every id, _ in @objects { id < @next_id and @order.front_to_back.has(id) }
  claim every id in @order.front_to_back { @objects.has(id) }
  claim every _, object in @objects { object.outline.fits(@size) }
  claim every method { spares_statements(old self, self) and @size == old @size }

// No change, including one that's added later, costs more than one statement about the objects that
// are still there.
spec fn spares_statements(before: Labels, after: Labels) -> Bool {
  every one in before.order.links {
    every other in before.order.links {
      if is_lost(one, after) and is_lost(other, after) { one.is_of(other.back, other.front) }
    }
  }
}

spec fn is_lost(link: Link, labels: Labels) -> Bool {
  labels.objects.has(link.back)
    and labels.objects.has(link.front)
    and not labels.order.links.has(link)
}

pub Labels is Json

pub fn Labels.new(size: Dimensions = scene_size) -> Labels {
  Labels { objects: Map(), order: Order(), distinct: [], next_id: 1, size }
}

// What the page calls an object, such as "Can 3".
pub fn Labels.name(self, id: Id, classes: Classes) -> Text {
  label = @objects.get(id)?.product.map(product => classes.label(product)) else no_class_label
  "{label} {id}"
}

// An unnamed object has the same class as nothing, not even another unnamed one.
pub fn Labels.have_same_class(self, one: Id, other: Id) -> Bool {
  @objects[one].product is some(product) and @objects[other].product == product
}

pub fn Labels.add(edit self, object: Object) -> Id {
  require object.outline.fits(@size)
  claim fails == (object.outline.fill().area() == 0)
  claim if fails { identical(self, old self) }
  claim if succeeds {
    not (old @objects).has(result)
      and @objects.get(result) == object
      and keeps_others(result, old self, self)
  }

  claim @order.links == old @order.links and @distinct == old @distinct

  if object.outline.fill().area() == 0 { fail EnclosesNothing {} }
  id = @next_id
  @order.add(id)
  @objects[id] = object
  @next_id += 1
  id
}

spec fn keeps_others(id: Id, before: Labels, after: Labels) -> Bool {
  every other: Id {
    other == id or after.objects.get(other) == before.objects.get(other)
  }
}

pub fn Labels.remove(edit self, id: Id) {
  claim not @objects.has(id) and keeps_others(id, old self, self)
  claim @order.links == (old @order.links).filter(link => link.back != id and link.front != id)
  claim every a: Id, b: Id {
    @are_distinct(a, b) == ((old self).are_distinct(a, b) and a != id and b != id)
  }

  @order.remove(id)
  @objects.retain((other, _) => other != id)
  @reopen_pairs(id)
}

// Makes two objects one, and returns the one that stays.
pub fn Labels.merge(edit self, one: Id, other: Id) -> Id {
  require @objects.has(one) and @objects.has(other) and one != other
  claim if fails { identical(self, old self) }
  claim if succeeds {
    (result == one and has_absorbed(one, other, old self, self))
      or (result == other and has_absorbed(other, one, old self, self))
  }

  claim if fails WouldLoop { chain } { passes_between(chain, one, other, @order.links) }

  // No third object changes, and the number that's given up isn't given out again.
  claim every id: Id {
    id == one or id == other or @objects.get(id) == (old @objects).get(id)
  }

  claim @next_id == old @next_id

  // Whatever was said about a third object is still said, in the same direction.
  claim if succeeds {
    every link in old @order.links {
      back = if link.back == one or link.back == other { result } else { link.back }
      front = if link.front == one or link.front == other { result } else { link.front }
      link.is_of(one, other) or @order.says(back, front)
    }
  }

  (kept, gone) = if @outranks(one, other) { (one, other) } else { (other, one) }
  var merged = @order
  merged.merge(kept, gone)
  if @objects[kept].product is none { @objects[kept].product = @objects[gone].product }
  @remove(gone)
  @order = merged

  // These take the claim a part at a time, since it's too long a search as a whole.
  prove is_merged(@order.links, old @order.links, kept, gone)
  prove every a: Id, b: Id {
    @are_distinct(a, b) == ((old self).are_distinct(a, b) and a != gone and b != gone)
  }

  prove has_absorbed(kept, gone, old self, self)
  kept
}

// The larger whole area stays in a merge, or else the lower number.
fn Labels.outranks(self, one: Id, other: Id) -> Bool {
  lead = @objects[one].outline.fill().area() - @objects[other].outline.fill().area()
  lead > 0 or (lead == 0 and one < other)
}

spec fn has_absorbed(kept: Id, gone: Id, before: Labels, after: Labels) -> Bool {
  require before.objects.has(kept) and before.objects.has(gone)

  (staying, going) = (before.objects[kept], before.objects[gone])
  lead = staying.outline.fill().pixel_count() - going.outline.fill().pixel_count()
  product = if staying.product is none { going.product } else { staying.product }
  (lead > 0 or (lead == 0 and kept < gone))
    and after.objects.get(kept) == Object { outline: staying.outline, product }
    and not after.objects.has(gone)
    and is_merged(after.order.links, before.order.links, kept, gone)
    and every a: Id, b: Id {
      after.are_distinct(a, b) == (before.are_distinct(a, b) and a != gone and b != gone)
    }
}

pub fn Labels.reshape(edit self, id: Id, outline: Outline) {
  require @objects.has(id), outline.fits(@size)
  claim fails == (outline != (old @objects)[id].outline and outline.fill().area() == 0)
  claim if fails { identical(self, old self) }
  claim if succeeds { @objects.get(id) == Object { ..(old @objects)[id], outline } }
  claim keeps_others(id, old self, self) and @order == old @order

  // A check that two outlines aren't duplicates lasts just until one of them changes.
  claim every a: Id, b: Id {
    @are_distinct(a, b)
      == ((old self).are_distinct(a, b)
        and @objects.get(a) == (old @objects).get(a)
        and @objects.get(b) == (old @objects).get(b))
  }

  if outline == @objects[id].outline { return }
  if outline.fill().area() == 0 { fail EnclosesNothing {} }
  @objects[id].outline = outline
  @reopen_pairs(id)
}

pub fn Labels.classify(edit self, id: Id, product: Product) {
  require @objects.has(id)
  claim @objects.get(id) == Object { ..(old @objects)[id], product }
  claim keeps_others(id, old self, self) and @order == old @order and @distinct == old @distinct

  @objects[id].product = product
}

pub fn Labels.put_behind(edit self, back: Id, front: Id) {
  require @objects.has(back) and @objects.has(front)
  claim if fails { identical(self, old self) } else { changes_only_order(old self, self) }
  claim if succeeds {
    every link: Link {
      @order.links.has(link) == (link == Link { back, front } or (old @order.links).has(link))
    }
  }

  claim if fails WouldLoop { chain } { leads(chain, front, back, @order.links) }

  @order.put_behind(back, front)
}

// Says that `back` lies behind `front`, in place of whatever was said of the two before.
pub fn Labels.reorder(edit self, back: Id, front: Id) {
  require @objects.has(back) and @objects.has(front)
  spec others = (old @order.links).filter(link => link != Link { back: front, front: back })
  claim if fails { identical(self, old self) } else { @order.says(back, front) }
  claim changes_only_order(old self, self)

  // Every other statement stays, and no other is made up.
  claim if succeeds {
    every link: Link {
      @order.links.has(link) == (link == Link { back, front } or others.has(link))
    }
  }

  // It's refused only for a real loop, which the statement that it replaces is no part of.
  claim if fails WouldLoop { chain } { leads(chain, front, back, others) }

  var changed = @order
  if changed.says(front, back) { changed.forget(back, front) }
  changed.put_behind(back, front)
  @order = changed
}

pub fn Labels.forget_order(edit self, one: Id, other: Id) {
  claim changes_only_order(old self, self) and @order.front_to_back == old @order.front_to_back
  claim every link: Link {
    @order.links.has(link) == ((old @order.links).has(link) and not link.is_of(one, other))
  }

  @order.forget(one, other)
}

spec fn changes_only_order(before: Labels, after: Labels) -> Bool {
  identical(after.objects, before.objects) and after.distinct == before.distinct
}

pub fn Labels.are_distinct(self, one: Id, other: Id) -> Bool {
  @distinct.has((min(one, other), max(one, other)))
}

pub fn Labels.mark_distinct(edit self, one: Id, other: Id) {
  claim identical(@objects, old @objects) and @order == old @order
  claim every a: Id, b: Id {
    @are_distinct(a, b)
      == ((old self).are_distinct(a, b) or (a, b) == (one, other) or (b, a) == (one, other))
  }

  if not @are_distinct(one, other) { @distinct.push((min(one, other), max(one, other))) }
}

// A pair was checked as its outlines were then, so the check doesn't outlast a change to either.
fn Labels.reopen_pairs(edit self, id: Id) {
  @distinct.retain(pair => pair.0 != id and pair.1 != id)
}
