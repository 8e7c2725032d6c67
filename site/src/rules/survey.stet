// Works out what can be seen of each object.
import ./geometry { Dimensions }
import ./labels { Labels }
import ./mask { Mask }
import ./order { Id }

// An object's pixels. However many pieces `visible` falls into, they're all in this one mask.
pub data Shape { key id: Id, whole: Mask, visible: Mask }

spec fn has_pixel(labels: Labels, id: Id, x: Int, y: Int) -> Bool {
  labels.objects.get(id) is some(object) and object.outline.encloses(x, y)
}

pub spec fn shows_pixel(labels: Labels, id: Id, x: Int, y: Int) -> Bool {
  has_pixel(labels, id, x, y) and every other: Id {
    if labels.order.is_before(other, id) { not has_pixel(labels, other, x, y) }
  }
}

pub proof fn shown_by_one(labels: Labels, one: Id, other: Id, x: Int, y: Int) {
  claim if shows_pixel(labels, one, x, y) and shows_pixel(labels, other, x, y) { one == other }
}

// What a shape has to be, in terms of the labels alone.
pub spec fn Shape.is_true_to(self, labels: Labels) -> Bool {
  opaque

  every x: Int, y: Int {
    @whole.has(x, y) == has_pixel(labels, @id, x, y)
      and @visible.has(x, y) == shows_pixel(labels, @id, x, y)
  }
}

pub spec fn stays_inside(pixels: Mask, size: Dimensions) -> Bool {
  every x: Int, y: Int {
    if pixels.has(x, y) { 0 <= x < size.width and 0 <= y < size.height }
  }
}

// No mask reaches outside its own picture.
pub proof fn shape_stays_inside(shape: Shape, labels: Labels) {
  require shape.is_true_to(labels)
  claim stays_inside(shape.whole, labels.size) and stays_inside(shape.visible, labels.size)

  if labels.objects.get(shape.id) is some(object) {
    box = object.outline.extent()
    prove box.right <= labels.size.width and box.bottom <= labels.size.height
  }
}

// Gives a shape for each object, from front to back.
pub fn shapes(labels: Labels) -> List<Shape> {
  // Each object counts exactly once, and its whole shape is what its outline encloses.
  claim result.map(shape => shape.id) == labels.order.front_to_back
  claim every shape in result { shape.whole == labels.objects[shape.id].outline.fill() }

  // A pixel of an object is visible just when nothing earlier in the order has it too.
  claim every at in 0..result.size { shows_uncovered(result, at) }
  claim every shape in result { shape.is_true_to(labels) }

  var found = List<Shape>()
  for done, id in labels.order.front_to_back {
    invariant found.size == done

    // A shape that's added behind the others changes nothing that they show.
    invariant every at in 0..done { shows_uncovered(found, at) }

    whole = labels.objects[id].outline.fill()
    visible = uncovered(whole, found)
    found.push(Shape { id, whole, visible })
  }

  prove every at in 0..found.size { found[at].is_true_to(labels) } by {
    places_follow_order(labels, found, at)
  }

  found
}

proof fn places_follow_order(labels: Labels, all: [Shape], at: Int) {
  require 0 <= at < all.size, shows_uncovered(all, at)
  require all.map(shape => shape.id) == labels.order.front_to_back
  require every shape in all {
    every x: Int, y: Int { shape.whole.has(x, y) == has_pixel(labels, shape.id, x, y) }
  }

  claim all[at].is_true_to(labels)

  prove every other: Id {
    labels.order.is_before(other, all[at].id) == any earlier in 0..at { all[earlier].id == other }
  }
}

spec fn shows_uncovered(all: [Shape], at: Int) -> Bool {
  require 0 <= at < all.size

  every x: Int, y: Int {
    all[at].visible.has(x, y)
      == (all[at].whole.has(x, y) and every earlier in 0..at { not all[earlier].whole.has(x, y) })
  }
}

fn uncovered(whole: Mask, in_front: [Shape]) -> Mask {
  claim every x: Int, y: Int {
    result.has(x, y)
      == (whole.has(x, y) and every at in 0..in_front.size { not in_front[at].whole.has(x, y) })
  }

  var left = whole
  for shape in in_front { left.remove(shape.whole) }

  left
}

// What must never happen to a pixel, whatever has been said about the order.
pub proof fn each_pixel_is_seen_once(labels: Labels, x: Int, y: Int) {
  spec all = shapes(labels)

  // It's never visible for two objects.
  claim every one in all {
    every other in all {
      one.id == other.id or not (one.visible.has(x, y) and other.visible.has(x, y))
    }
  }

  // It's never lost: if any object has it, it's visible for one.
  claim if all.any(shape => shape.whole.has(x, y)) { all.any(shape => shape.visible.has(x, y)) }

  // It never shows through an object that was said to be in front.
  claim every back in all {
    every front in all {
      if labels.order.says(back.id, front.id) and front.whole.has(x, y) {
        not back.visible.has(x, y)
      }
    }
  }
}

pub fn Shape.covered(self) -> Mask {
  claim every x: Int, y: Int {
    result.has(x, y) == (@whole.has(x, y) and not @visible.has(x, y))
  }

  var covered = @whole
  covered.remove(@visible)
  covered
}

pub type Percent = Decimal(1)

pub fn Shape.hidden(self) -> Percent {
  claim is_rounded(result, @whole.pixel_count() - @visible.pixel_count(), @whole.pixel_count())

  area = @whole.area()
  percent(area - @visible.area(), area)
}

// The pixels that both have, out of those that either has. It's also called intersection over
// union.
pub fn likeness(one: Mask, other: Mask) -> Percent {
  spec both = one.shared_count(other)
  claim is_rounded(result, both, one.pixel_count() + other.pixel_count() - both)

  shared = one.shared_area(other)
  percent(shared, one.area() + other.area() - shared)
}

// The pixels that both have, out of those that `inner` has.
pub fn share_inside(inner: Mask, outer: Mask) -> Percent {
  claim is_rounded(result, inner.shared_count(outer), inner.pixel_count())

  percent(inner.shared_area(outer), inner.area())
}

// Whether `share` is `part` out of `all` to the nearest tenth, except that 0% and 100% are kept for
// none and for all. So an object that's 100% hidden really can't be seen.
pub spec fn is_rounded(share: Percent, part: Int, all: Int) -> Bool {
  error = (share.units * all - 1000 * part).abs()
  0 <= share.units <= 1000
    and (share.units == 0) == (part == 0)
    and (share.units == 1000) == (0 < part and part == all)
    and (if all <= 2000 * part < 1999 * all { 2 * error <= all } else { error <= all })
}

fn percent(part: Int, all: Int) -> Percent {
  require 0 <= part <= all
  claim is_rounded(result, part, all)

  if part == 0 { return 0.0 }
  if part == all { return 100.0 }
  Percent.units(((2000 * part + all) / (2 * all)).clamp(1, 999))
}
